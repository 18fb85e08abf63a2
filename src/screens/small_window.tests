// The notice that takes the game's place in a window that's too small.
import /test/keys { down, end, enter, home, up }
import ./player { Player, pass_hours, question_words, squeezed }
import ./samples { modified_keys, single_keys, ways_to_pages }

fn notice_for(columns: Int, rows: Int) -> Text {
  "Needs a window of 80 by 24. This one is {columns} by {rows}."
}

test "a small window shows only a notice, and no key reaches the page behind it" {
  set_time_limit(120s)
  scrolled_ending = pass_hours(3) + down
  var player = Player.at_desk(:chief, 1).after(each(ways_to_pages + ["w", scrolled_ending]))
  (page, before) = (player.frame.runs(), copy player.app.play)
  (columns, rows) = each((79, 24), (80, 23), (79, 60), (200, 23), (20, 4), (8, 12))
  player.resize((columns, rows))
  for key in single_keys + modified_keys + ["y"] {
    player.press(key)
    expect squeezed(player.screen()) == notice_for(columns, rows)
    expect player.app.play == before and not player.has_quit()
    player.wait(40ms)
  }

  for size in [(columns, rows), (1, 1), (0, 0)] {
    player.resize(size)
    player.press(enter)
    player.resize((80, 24))
    expect player.frame.runs() == page and player.app.play == before
  }
}

test "a trail is still scrolled as far after the window has been too small" {
  var player = Player.at_desk(:chief, 35).after(pass_hours(3))
  top = player.screen()
  player.press(end)
  bottom = player.screen()
  player.resize(each((79, 60), (200, 23), (1, 1)))
  player.press(up)
  player.resize((80, 24))
  expect bottom != top and player.screen() == bottom
  player.press(home)
  expect player.screen() == top
}

test "the title screen waits for room too, and q quits from there at once" {
  var player = Player.at_title(:chief, 1, (60, 18)).after("{up}{enter}")
  expect squeezed(player.screen()) == notice_for(60, 18)
  expect player.app.play is none and player.app.level is :chief
  player.press("q")
  expect player.has_quit()
}

test "started in a single cell, it shows the title screen once there's room" {
  var player = Player.at_title(:chief, 1, (1, 1)).after(enter)
  player.resize((80, 24))
  expect player.sees("open case 1")
}

test "q asks in a small window too, in words that are wrapped to fit" {
  var player = Player.at_desk(:trainee, 10000000000000002).after("w")
  player.resize((20, 8))
  player.press("q")
  expect squeezed(player.screen())
    == "Quit Trainee case 10000000000000002? {question_words} y quits, and any other key plays on."
  player.press(enter)
  expect squeezed(player.screen()) == notice_for(20, 8)
  player.press("qy")
  expect player.has_quit()
}
