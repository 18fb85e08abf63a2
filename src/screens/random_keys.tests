// What has to hold on every page, whatever is typed and however the window changes.
import random
import /src/helpers { small_case }
import /test/keys { down, enter, esc, up }
import ./player { Player, ending_words, pass_hours, question_words, start_searching, start_waiting }
import ./samples { single_keys }

const all_keys = single_keys + [start_searching(:eskay), start_waiting, pass_hours(1)]

test "any keys can be drawn at any size" (choices: List<u8>, columns: u8, rows: u8) {
  var player = Player.with_case(small_case(), (columns, rows % 64))
  for choice in choices.first_items(40) {
    player.lag(if player.app.play?.page is some(:ending) { 1s } else { 40ms })
    player.press(all_keys[choice % all_keys.size])
    if player.app.play is some(play) { expect play.shown_time() <= play.case.game.sails }
  }
}

// The last four sizes are too small.
const window_sizes = [(80, 24), (80, 24), (100, 30), (81, 25), (79, 24), (80, 23), (40, 9), (12, 9)]

const risky_letters: List<Text> = ["s", "s", "w", "w", "5", "q", "y", "n", "c"]
const risky_keys = risky_letters + [enter, enter, enter, enter, esc, up, down]

// This judges each key by the screen that the player was looking at.
test "no slip spends an hour or ends a case behind the player's back" (seed: Int) {
  set_time_limit(120s)
  var player = Player.with_case(small_case()), rng = random.new(seed)
  var has_seen_ending = false
  for _ in 0..150 {
    if rng.below(4) == 0 { player.resize(window_sizes[rng.below(window_sizes.size)]) }
    player.draw()
    (lit, was_asked) = (player.highlighted(), player.reads(question_words))
    has_seen_ending = has_seen_ending or player.sees(ending_words)
    before = copy player.play().case.game.reports

    key = risky_keys[rng.below(risky_keys.size)]
    player.press(key)
    if player.has_quit() or player.app.play is none {
      expect has_seen_ending or (key == "y" and was_asked)
      return
    }

    reports = player.play().case.game.reports
    if reports != before {
      expect key == enter and reports.size == before.size + 1
      expect lit.contains(match reports[before.size].order {
        :search(island) => "Search {island.title}"
        :wait => "w Wait"
      })
    }

    has_seen_ending = has_seen_ending or player.sees(ending_words)
    player.lag(if has_seen_ending { 500ms } else { 40ms })
  }
}
