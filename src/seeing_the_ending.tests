// The ending has to be on the screen for a second before a key can take it away.
import random
import extra/term_ui as ui
import ./app { App }
import ./helpers { small_case }
import ./levels { Level }
import ./view

const esc = "\x1b"
const won = "★★★ Found at the first search!"
const lost = "The Southern Star has sailed."
const asks = "Your pencil marks will be lost."
const title = "It won't keep still."

// `screen` is the last frame that was drawn.
type Player { app: App, session: ui.Session, screen: Text = "" }

fn Player.new(level: Level, number: Size, keys: Str) -> Player {
  var player = Player { app: App.new(level, number, 0), session: ui.Session.new((80, 24)) }
  player.send(keys)
  player
}

fn winning_replay() -> Player { Player.new(:agent, 2027, "\r\rw\r\r\rs5\r") }

fn losing_replay() -> Player { Player.new(:chief, 1, "\r\rw\r\r\rw\r\r\rw\r") }

fn Player.draw(edit self) {
  edit shown = @app
  frame = @session.render((edit provider) => with ui.View = edit provider { view.show(edit shown) })
  @screen = frame.text()
}

// These keys arrive together, so nothing is drawn between them.
fn Player.send(edit self, keys: Str) {
  @session.send_keys(keys, uses_alt: false)
  @draw()
}

fn Player.resize(edit self, size: (Int, Int)) {
  @session.resize(size)
  @draw()
}

// As on a terminal, it's only drawn again when a timer asks for that.
fn Player.wait(edit self, time: Duration) {
  var left = time
  while @session.next_timeout() is some(due) and due <= left {
    @session.advance(due)
    @draw()
    left -= due
  }

  @session.advance(left)
}

fn Player.sees(self, words: Str) -> Bool { @screen.contains(words) and not @session.has_quit() }

test "a double n or an Alt-n in the last replay leaves the ending up" {
  var player = winning_replay()
  (first, second) = each(("nn", ""), ("{esc}n", ""), ("n", "n"))
  player.send(first)
  player.wait(150ms)
  player.send(second)
  expect player.sees(won)
  player.wait(3s)
  expect player.sees(won)
  player.send("n")
  expect player.sees(title)
}

test "q asks before the ending has been shown, and the question's time doesn't count" {
  var player = winning_replay()
  player.send(each("\rq", "{esc}q"))
  player.wait(3s)
  expect player.sees(asks)
  player.send("xn")
  expect player.sees(won) and not player.sees(asks)
  player.wait(2s)
  player.send("q")
  expect player.session.has_quit()
}

test "Esc isn't a way around the question, and y still answers it" {
  var player = winning_replay()
  for key in ["\r", esc, "q"] {
    player.send(key)
    player.wait(100ms)
  }

  expect player.sees(asks) and player.sees(won)
  player.send("y")
  expect player.session.has_quit()
}

test "a lost case's ending stays too, and holds nothing up on a second visit" {
  var player = losing_replay()
  player.send("nn")
  player.wait(2s)
  expect player.sees(lost)
  player.send(esc)
  expect player.sees("s ending")
  player.send("sn")
  expect player.sees(title)
}

test "time under the small window's notice doesn't count, after a replay that ran out" {
  var player = winning_replay()
  while not player.sees(won) { player.wait(40ms) }
  player.resize((79, 24))
  player.wait(3s)
  player.resize((80, 24))
  player.wait(100ms)
  player.send("n")
  expect player.sees(won)
}

test "the ending needs one second in all, in every case" {
  var player = winning_replay()
  for _ in 0..2 {
    player.send("\r")
    player.wait(600ms)
    player.send("q")
    player.wait(5s)
    player.send("x")
    player.wait(399ms)
    player.send("n")
    expect player.sees_ending()
    player.wait(3ms)
    player.send("n")
    expect player.sees(title)
    player.send("\r\rw\r\r\rw\r\r\rw\r\r\rw\r")
  }
}

fn Player.sees_ending(self) -> Bool { @sees("Where it went") and not @sees(asks) }

const stray_keys = ["\r", esc, esc, "n", "n", "n", "q", "q", "s", "x", "\x1b[B"]
const sizes = [(80, 24), (80, 24), (100, 30), (79, 24), (80, 23)]

// This times the ending by the frames that were drawn, and not by the game's own count.
test "however keys arrive, the ending gets its second, and then lets go" (seed: Int) {
  set_time_limit(120s)
  var rng = random.new(seed)
  var player = Player { app: App.new(:trainee, 1, 0), session: ui.Session.new((80, 24)) }
  player.app.open(small_case())
  player.send(if rng.chance(0.5) { "\rs5\r" } else { "\rw\r\r\rw\r\r\rw\r" })
  player.wait(rng.below(61) * 40ms)  // The replay may be about to run out.

  // The game can't be sure of the time while it's busy, or of a frame's first millisecond.
  var shown = 0s, surely_shown = 0s, is_asked = false
  while shown < 1s {
    was_up = player.sees_ending()
    match rng.below(5) {
      0 => player.resize(sizes[rng.below(sizes.size)])
      1 | 2 => {
        keys = List.filled_by(rng.between(1, 4), _ => stray_keys[rng.below(stray_keys.size)])
        for key in keys { is_asked = key == "q" and not is_asked }
        player.send(keys.join(""))
        expect player.sees(asks) == is_asked

        // Keys can be slow to handle, and the frame before them stays up until they're done.
        lag = if rng.chance(0.2) { rng.below(1200) * 1ms } else { 0s }
        player.session.advance(lag)
        if was_up { shown += lag }
      }
      else => {
        pause = if was_up { rng.between(1, 250) * 1ms } else { 40ms }
        player.wait(pause)
        if was_up {
          (shown, surely_shown) = (shown + pause, surely_shown + pause - 1ms)
        }
      }
    }

    expect not player.session.has_quit() and player.app.play?.page is some(:passing(_, _) | :ending)
  }

  player.resize((80, 24))
  if is_asked { player.send("x") }
  player.wait(max(1s - surely_shown, 0s) + 1ms)
  match rng.below(3) {
    0 => player.send("q")
    1 => player.send("n")
    else => player.send("{esc}sn")
  }

  expect player.session.has_quit() or player.sees(title)
}
