test "Enter deals the case that's chosen, and the arrows stop at the ends" {
  var app = App.new(:trainee, 42, 0)
  for key in [Key.up, :down, :down, :down, :up, :enter] { app.press(key, has_room: true) }
  expect app.play?.case == cases.deal(:agent, 42)
}

test "n leads to a new case, but only from an ending" {
  var app = App.new(:trainee, 42, 0)
  for key in [Key.enter, :enter, :char('n')] { app.press(key, has_room: true) }
  while app.play?.page != :ending {
    for key in [Key.enter, :char('w'), :enter, :enter] { app.press(key, has_room: true) }
  }

  for now in [0s, 1s] { app.run_stopwatch(now, is_in_view: true) }
  app.press(:char('n'), has_room: true)
  expect app.play is none and app.level is :trainee and app.number != 42
}
