// A Session runs the view with no terminal, on the small case in helpers.tests.
import ./helpers { small_case }

const down = "\x1b[B"

fn screen_after(keys: Str) -> Text {
  var app = App.with_case(small_case()), session = ui.Session.new((80, 24))
  session.send_keys(keys)
  frame = session.render((edit provider) => with ui.View = edit provider { show(edit app) })
  frame.text()
}

test "a digit narrows the flights to one island" {
  expect screen_after("").contains("Sat 07:01 300 1/2 Avoa  → Brill 07:21")
  expect screen_after("4").contains("1 of 3") and not screen_after("4").contains("300")
  expect screen_after("40").contains("of 9") and screen_after("9").contains("of 9")
  expect screen_after("8").contains("No flights")
}

test "the list notes what each opened sheet showed, and what was marked" {
  expect not screen_after("").contains("-20")
  screen = screen_after("\r{down}\r ")
  expect screen.contains("07:21      ok")
    and screen.contains("*Sat 07:31 300 2/2 Brill → Cawdy 07:51  -1 -20")
  expect screen.contains("13:31     due")
}
