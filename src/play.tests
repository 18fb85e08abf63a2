import ./helpers { small_case }

fn after_keys(keys: [Key]) -> Play {
  var play = Play.new(small_case())
  play.press(:enter)  // This puts the case file away.
  for key in keys { play.press(key) }
  play
}

test "s offers to search the island in hand, and Esc backs out for free" {
  expect after_keys([:char('5'), :char('s')]).page == :ordering(:search(:eskay))
  expect after_keys([:char('s')]).page == :ordering(none)
  play = after_keys([:char('s'), :char('5'), :escape, :enter])
  expect play.page is :desk and play.case == small_case()
}

test "the arrows go round the orders" {
  expect after_keys([:char('w'), :down]).page == :ordering(:search(:avoa))
  expect after_keys([:char('w'), :up]).page == :ordering(:search(:hask))
  expect after_keys([:char('s'), :down]).page == :ordering(:search(:avoa))
  expect after_keys([:char('s'), :up]).page == :ordering(:wait)
}

test "Enter carries out the order that's chosen" {
  game = after_keys([:char('s'), :char('5'), :enter]).case.game
  expect game.is_found and game.now() == clock.today.at(13)
}

test "the records can be read after the ending, but no more orders given" {
  ended = after_keys([:char('s'), :char('5'), :enter, :enter])
  expect ended.after(:escape).page is :desk
  expect ended.after(:escape).after(:char(each('w', 's'))).page is :ending
}
