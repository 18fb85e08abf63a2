// Colors, and the small pieces of text that several pages share.
import extra/term_ui as ui
import extra/tui { Run, Style }
import /src/handling { BagNumber }

pub const plain = Style {}
pub const faint = Style { dim: true }
pub const strong = Style { bold: true }
pub const key = Style { color: :cyan, bold: true }
pub const future = Style { color: :cyan }
pub const suitcase = Style { color: :yellow, bold: true }
pub const good = Style { color: :green, bold: true }
pub const bad = Style { color: :red, bold: true }

pub fn run(text: Str, style: Style = plain) -> Run { Run { text, style } }

// One row, which is cut off if it's too long.
pub fn line(take runs: List<Run>) { ui.styled_text(runs, wraps: false) }

pub fn highlighted(runs: [Run], is_on: Bool) -> List<Run> {
  runs.map(part => if is_on { run(part.text, Style { reverse: true }) } else { part })
}

pub fn key_line(keys: [(Str, Str)]) {
  line(keys.flat_map(((name, action)) => [run(" {name}", key), run(" {action} ", faint)]))
}

// The letter that the case file gives a missing bag.
pub fn letter(bag: BagNumber) -> Text { "{Char(u8(Int('A') + bag))}" }

expect letter(0) == "A" and letter(4) == "E"

pub fn signed(number: Int) -> Text {
  if number > 0 { "+{number}" } else { "{number}" }
}

expect [signed(3), signed(0), signed(-3)].join(" ") == "+3 0 -3"

pub fn weights(kgs: [Int]) -> Text { "{kgs.sorted().map(kg => "{kg}").join(", ")} kg" }

expect weights([22, 15]) == "15, 22 kg"
