// The title screen.
import ./player { Player }

test "the title screen offers the levels" {
  player = Player.at_title(:trainee, 42)
  expect player.sees("3 hours, 4 days of records, 4 other strays (one a twin)")
  expect player.sees("open case 42")
}
