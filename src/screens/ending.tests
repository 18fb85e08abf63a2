// What the ending says: the stars, the story and the suitcase's trail.
import /test/keys { down, end, page_down }
import ./player { Player, close_report, pass_hours, search }

test "a catch is scored, and the suitcase's trail is told" {
  desk = Player.at_small_desk()
  ending = desk.after(search(:eskay))
  for line in [
    "★★★ Found at the first search!",
    "Sat 07:01  Flew on 300, Avoa → Brill, landing at 07:21.",
    "Sat 07:31  Unloaded from 300 a stop early, at Brill.",
    "Sat 10:01  Left at Brill, as 303 was overweight.",
    "Sat 11:01  Flew on 304, Brill → Dunna → Eskay, landing at 11:51.",
    "Sat 13:00  Your search of Eskay ended.",
  ] {
    expect ending.sees(line)
  }

  expect desk.after(search(:avoa) + close_report + search(:cawdy)).sees("★★☆")
}

test "a catch at the second search earns two stars, and the suitcase reaches its owner" {
  player = Player.at_desk(:agent, 2027).after(search(:avoa) + close_report + search(:eskay))
  expect player.sees("★★☆ Found at the second search.")
  expect player.reads(
    "A launch races the battered suitcase out to the Coral Queen. Mrs Okafor opens it on the gangway, and it's all there: nine pairs of dancing shoes."
  )
}

test "a later catch earns one star, even as the ship sails" {
  var player = Player.at_desk(:agent, 2027)
  player.press("{search(:avoa)}{close_report}".repeat(3) + search(:gullo))
  expect player.reads("Sat 13:00 The Coral Queen sails at 13:00")
  expect player.sees("★☆☆ Found, after turning the islands upside down.")
}

test "if the ship sails first, its owner goes without the suitcase" {
  player = Player.at_desk(:agent, 2027).after(pass_hours(4))
  expect player.sees("The Coral Queen has sailed.")
  expect player.reads(
    "Mrs Okafor waves from the rail in yesterday's clothes. The battered suitcase has a holiday of its own, with nine pairs of dancing shoes."
  )
}

test "the ship sails after the last hour, and the trail shows what was missed" {
  var player = Player.at_small_desk()
  player.press(pass_hours(1) + search(:eskay) + close_report + search(:eskay))
  expect player.sees("The Dinghy has sailed.") and player.sees("Flew on 305, Eskay → Cawdy")
}

test "a trail that's too long for the screen scrolls, and has every step" {
  var player = Player.at_desk(:chief, 35).after(pass_hours(3))
  top = player.screen()
  player.press(each(down.repeat(20), page_down, end))
  bottom = player.screen()
  lines = top.lines() + bottom.lines()
  expect not top.contains("428") and bottom.contains("428")  // its last flight

  trail = player.play().case.game.trail() else panic("the ship has sailed")
  for step in trail {
    leg = step.leg
    place = if step.fate is :carried {
      "{leg.from.title} → {leg.to.title}"
    } else {
      "at {leg.from.title}"
    }

    expect lines.any(line => line.contains("{leg.flight}") and line.contains(place))
  }
}
