// The whole program's state: the title screen, and the case that's being played.
import random { Rng }
import extra/tui { Key }
import ./cases { Case }
import ./levels { Level }
import ./play { Play }

// `level` and `number` name the case that the title screen offers.
pub type App {
  pub readonly level: Level,
  pub readonly number: Size,
  pub readonly play: Play? = none,
  rng: Rng,
}
  claim every pub method except [press, open] { @play?.case == (old @play)?.case }

pub fn App.new(level: Level, number: Size?, seed: Int) -> App {
  var rng = random.new(seed)
  first = number else draw_number(edit rng)
  App { level, number: first, rng }
}

fn draw_number(edit rng: Rng) -> Size { rng.between(1, cases.numbers_drawn) }

pub fn App.press(edit self, key: Key) {
  // A case is only put away by n at its ending. Any other key is pressed in it, once.
  claim if old @play is some(before) {
    if before.page is :ending and key is :char('n') {
      @play is none
    } else {
      @play == before.after(key)
    }
  }

  // Enter on the title screen opens the case that's offered, just as it was dealt.
  claim if old @play is none {
    if key is :enter { @play?.case == cases.deal(old @level, old @number) } else { @play is none }
  }

  edit play = @play else return @press_on_title(key)
  if play.page is :ending and key is :char('n') {
    @play = none
    @number = draw_number(edit @rng)
  } else {
    play.press(key)
  }
}

fn App.press_on_title(edit self, key: Key) {
  match key {
    :up => @level = Level.all[max(Int(@level) - 1, 0)]
    :down => @level = Level.all[min(Int(@level) + 1, Level.all.size - 1)]
    :enter => @open(cases.deal(@level, @number))
    else => {}
  }
}

pub fn App.open(edit self, take case: Case) { @play = Play.new(case) }

pub fn App.tick(edit self) {
  if edit @play is some(play) { play.tick() }
}
