// The ending has to be on the screen for a second before a key can take it away.
import random
import /test/keys { down, enter, esc }
import ./player {
  Player, ending_words, pass_hours, question_words, skip_replay, start_searching, start_waiting,
  title_words,
}

const won = "★★★ Found at the first search!"
const lost = "The Southern Star has sailed."

fn winning_replay() -> Player {
  Player.at_desk(:agent, 2027).after(pass_hours(1) + start_searching(:eskay))
}

fn losing_replay() -> Player {
  Player.at_desk(:chief, 1).after(pass_hours(2) + start_waiting)
}

test "a double n or an Alt-n in the last replay leaves the ending up" {
  var player = winning_replay()
  (first, second) = each(("nn", ""), ("{esc}n", ""), ("n", "n"))
  player.press(first)
  player.wait(150ms)
  player.press(second)
  expect player.sees(won)
  player.wait(3s)
  expect player.sees(won)
  player.press("n")
  expect player.sees(title_words)
}

test "q asks before the ending has been shown, and the question's time doesn't count" {
  var player = winning_replay()
  player.press(each("{enter}q", "{esc}q"))
  player.wait(3s)
  expect player.sees(question_words)
  player.press("xn")
  expect player.sees(won) and not player.sees(question_words)
  player.wait(2s)
  player.press("q")
  expect player.has_quit()
}

test "Esc isn't a way around the question, and y still answers it" {
  var player = winning_replay()
  for key in [enter, esc, "q"] {
    player.press(key)
    player.wait(100ms)
  }

  expect player.sees(question_words) and player.sees(won)
  player.press("y")
  expect player.has_quit()
}

test "a lost case's ending stays too, and holds nothing up on a second visit" {
  var player = losing_replay()
  player.press("nn")
  player.wait(2s)
  expect player.sees(lost)
  player.press(esc)
  expect player.sees("s ending")
  player.press("sn")
  expect player.sees(title_words)
}

test "time under the small window's notice doesn't count, after a replay that ran out" {
  var player = winning_replay()
  while not player.sees(won) { player.wait(40ms) }
  player.resize((79, 24))
  player.wait(3s)
  player.resize((80, 24))
  player.wait(100ms)
  player.press("n")
  expect player.sees(won)
}

test "the ending needs one second in all, in every case" {
  var player = winning_replay()
  for _ in 0..2 {
    player.press(skip_replay)
    player.wait(600ms)
    player.press("q")
    player.wait(5s)
    player.press("x")
    player.wait(399ms)
    player.press("n")
    expect player.sees_ending()
    player.wait(3ms)
    player.press("n")
    expect player.sees(title_words)
    player.press(enter.repeat(2))  // This opens the next case, and puts its file away.
    player.press(pass_hours(3) + start_waiting)
  }
}

fn Player.sees_ending(self) -> Bool { @sees(ending_words) and not @sees(question_words) }

const stray_keys = [enter, esc, esc, "n", "n", "n", "q", "q", "s", "x", down]
const sizes = [(80, 24), (80, 24), (100, 30), (79, 24), (80, 23)]

// This times the ending by the frames that were drawn, and not by the game's own count.
test "however keys arrive, the ending gets its second, and then lets go" (seed: Int) {
  set_time_limit(120s)
  var rng = random.new(seed)
  var player = Player.at_small_desk()
  player.press(
    if rng.chance(0.5) { start_searching(:eskay) } else { pass_hours(2) + start_waiting }
  )
  player.wait(rng.below(61) * 40ms)  // The replay may be about to run out.

  // The game can't be sure of the time while it's busy, or of a frame's first millisecond.
  var shown = 0s, surely_shown = 0s, is_asked = false
  while shown < 1s {
    was_up = player.sees_ending()
    match rng.below(5) {
      0 => player.resize(sizes[rng.below(sizes.size)])
      1 | 2 => {
        keys = List.filled_by(rng.between(1, 4), _ => stray_keys[rng.below(stray_keys.size)])
        for key in keys { is_asked = key == "q" and not is_asked }
        player.press(keys.join(""))
        expect player.sees(question_words) == is_asked

        // Keys can be slow to handle, and the frame before them stays up until they're done.
        lag = if rng.chance(0.2) { rng.below(1200) * 1ms } else { 0s }
        player.lag(lag)
        if was_up { shown += lag }
      }
      else => {
        pause = if was_up { rng.between(1, 250) * 1ms } else { 40ms }
        player.wait(pause)
        if was_up {
          (shown, surely_shown) = (shown + pause, surely_shown + pause - 1ms)
        }
      }
    }

    expect not player.has_quit() and player.app.play?.page is some(:passing(_, _) | :ending)
  }

  player.resize((80, 24))
  if is_asked { player.press("x") }
  player.wait(max(1s - surely_shown, 0s) + 1ms)
  match rng.below(3) {
    0 => player.press("q")
    1 => player.press("n")
    else => player.press("{esc}sn")
  }

  expect player.has_quit() or player.sees(title_words)
}
