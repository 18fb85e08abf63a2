// The case that README.md works through, one step to a paragraph.
import /test/keys { enter, space }
import ./player { Player }

test "the README's first case goes just as it says" {
  var player = Player.at_title(:trainee, 25).after(enter)
  expect player.reads("22 kg, was checked in for flight 356, Fri 15:28, Hask to Dunna.")
  expect player.sees("B: 25 kg") and not player.sees("C: ")
  player.press(enter)

  player.press("f{enter}")
  expect player.is_on("356 1/2") and player.reads("Difference +1 +25")
  player.press(space)

  player.press("f{enter}")
  expect player.is_on("356 2/2 Gullo") and player.reads("Difference -1 -22")

  player.press("f{enter}")
  expect player.sees("Gullo sends strays on the very next plane out.")
  expect player.is_on("401 2/2 Gullo → Hask") and player.reads("Difference +2 +47")
  player.press(space)

  player.press("f{enter}")
  expect player.is_on("402 1/2") and player.reads("Difference +1 +22")
  player.press(space)

  player.press("f")
  expect player.is_on("402 2/2 Eskay → Brill 09:51     due") and player.reads("Room for strays 40")
  expect player.sees("Eskay sends strays") and not player.sees("hasty")
  expect player.after("c").reads("Brill only after two hours in the shed")

  expect player.sees("Sat 09:00")
  player.press("s2{enter}")
  expect player.sees("Brill is searching its shed")
  player.wait(3s)
  expect player.sees("★★★ Found at the first search!")
}
