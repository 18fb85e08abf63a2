// The question that q asks before it ends a case.
import /test/keys { down, enter, esc, space }
import ./player { Player, close_report, pass_hours, question_words, search, start_searching }
import ./samples { modified_keys, single_keys, ways_to_pages }

test "q asks first, with the level and the whole case number" {
  player = Player.at_desk(:trainee, 10000000000000002).after("q")
  expect player.sees("Quit Trainee case 10000000000000002?") and player.sees(question_words)
  expect not player.has_quit()
}

test "an Enter that answers the question spends no hour, and only y quits" {
  var player = Player.at_desk(:chief, 1).after("{space}s3q{enter}")
  expect not player.sees(question_words) and player.sees("Sat 10:00")
  expect player.is_on("3 Search Cawdy")
  player.press(esc)
  expect player.sees("A Wed 07:11 101")
  player.press("qq")
  expect not player.sees(question_words) and not player.has_quit()
  player.press("qy")
  expect player.has_quit()
}

test "on every page, any key but y only puts the question away" {
  var player = Player.at_desk(:chief, 1).after(each(ways_to_pages))
  (page, before) = (player.frame.runs(), copy player.app.play)
  for key in single_keys + modified_keys + ["q", "Y"] {
    player.press("q")
    expect player.sees(question_words)
    player.press(key)
    expect player.frame.runs() == page and player.app.play == before and not player.has_quit()
  }
}

test "the case file still scrolls once the question is put away" {
  var player = Player.at_desk(:chief, 1).after("{search(:cawdy)}{close_report}cqn")
  expect not player.sees("Cawdy's shed")
  player.press(down.repeat(3))
  expect player.sees("Cawdy's shed")
}

test "the last replay waits behind the question, so the ending isn't missed" {
  var player = Player.at_desk(:chief, 1).after("{pass_hours(1)}{start_searching(:eskay)}q")
  for _ in 0..65 {
    player.wait(40ms)
    player.draw()
    expect player.sees(question_words)
  }

  player.press("n")
  expect player.sees("Eskay is searching")
  player.press("q")
  expect player.sees(question_words) and not player.has_quit()
}

test "q quits at once on the title screen, and once the ending has been shown" {
  var player = Player.at_desk(:chief, 1)
  player.press(each(pass_hours(1) + search(:eskay), pass_hours(3)))
  player.read_ending()
  player.press(each("", esc, "n"))
  expect not player.has_quit()
  player.press("q")
  expect player.has_quit()
}

test "q asks again in the next case" {
  var player = Player.at_small_desk().after(search(:eskay))
  player.read_ending()
  player.press("n{enter}q")
  expect player.sees("Case file") and player.sees(question_words)
}
