// The whole program's state: the title screen, and the case that's being played.
//
// A key that was meant for the last replay mustn't take the ending away unseen. So the ending is
// held until it has been on the screen for a second in all, and that has three parts:
// 1. Before any key is handled, `events.time_ending` works out whether the ending is in view.
// 2. It tells `App.run_stopwatch`, so `App.stopwatch` only runs while it is. Each case starts with
//    a new stopwatch.
// 3. `App.press` goes by `App.has_shown_ending`. Until that's true, q asks first, and the ending
//    ignores every other key.
import random { Rng }
import extra/tui { Key }
import ./cases { Case }
import ./levels { Level }
import ./play { Play }
import ./stopwatch { Stopwatch }

const time_to_show_ending = 1s

// `level` and `number` name the case that the title screen offers.
pub type App {
  pub readonly level: Level,
  pub readonly number: Size,
  pub readonly play: Play? = none,
  pub readonly is_asking: Bool = false,  // whether the player really means to quit
  pub readonly has_quit: Bool = false,
  pub readonly stopwatch: Stopwatch = Stopwatch.new(),  // how long this case's ending was in view
  rng: Rng,
}
  claim every pub method except [press, open] { @play?.case == (old @play)?.case }

  // Only a key can quit, or bring up the question.
  claim every pub method except [press] {
    @has_quit == old @has_quit and (old @is_asking or not @is_asking)
  }

  // The ending has no time until the last replay is over. Only `run_stopwatch` gives it any, and
  // `press` claims that no key does.
  claim if @play is some(play) and not play.is_played_out() { @stopwatch.total == 0s }
  claim every pub method except [press, open, run_stopwatch] { @stopwatch == old @stopwatch }

pub fn App.new(level: Level, number: Size?, seed: Int) -> App {
  var rng = random.new(seed)
  first = number else draw_number(edit rng)
  App { level, number: first, rng }
}

fn draw_number(edit rng: Rng) -> Size { rng.between(1, cases.numbers_drawn) }

// `has_room` says whether the window is large enough to show the game.
pub fn App.press(edit self, key: Key, has_room: Bool) {
  // Until its ending has been on the screen for a second, a case is only lost by a y that answers
  // the question.
  spec is_yes = old @is_asking and key is :char('y')
  spec is_mid_case = old @play is not none and (old @stopwatch).total < 1s
  claim if is_mid_case and not is_yes { @play is not none and @has_quit == old @has_quit }

  // q asks in the middle of a case, and otherwise quits. Any answer puts the question away.
  spec is_q = not old @is_asking and key is :char('q')
  claim @is_asking == (is_q and is_mid_case)
  claim @has_quit == (old @has_quit or is_yes or (is_q and not is_mid_case))

  // Neither q nor its answer reaches the game, and nor does any key while the window is too small.
  spec reaches_game = has_room and not old @is_asking and key is not :char('q')
  claim if not reaches_game {
    @play == old @play and @level == old @level and @number == old @number
  }

  // An ending ignores keys until it has been shown, and then n there puts the case away. Any other
  // key is pressed in the case, once.
  claim if reaches_game and old @play is some(before) {
    if before.page is :ending and is_mid_case {
      @play == old @play
    } else if before.page is :ending and key is :char('n') {
      @play is none
    } else {
      @play == before.after(key)
    }
  }

  // No key changes a case's stopwatch.
  claim if old @play is not none { @stopwatch == old @stopwatch }

  // Enter on the title screen opens the case that's offered, just as it was dealt.
  claim if reaches_game and old @play is none {
    if key is :enter { @play?.case == cases.deal(old @level, old @number) } else { @play is none }
  }

  if @is_asking {
    @is_asking = false
    if key is :char('y') { @has_quit = true }
  } else if key is :char('q') {
    if @play is not none and not @has_shown_ending() { @is_asking = true } else { @has_quit = true }
  } else if has_room {
    @press_in_game(key)
  }
}

// Puts the question away, if it's being asked.
pub fn App.play_on(edit self) { @is_asking = false }

fn App.press_in_game(edit self, key: Key) {
  if @is_at_ending() and not @has_shown_ending() { return }
  edit play = @play else return @press_on_title(key)
  if play.page is :ending and key is :char('n') {
    @play = none
    @number = draw_number(edit @rng)
  } else {
    play.press(key)
  }
}

fn App.press_on_title(edit self, key: Key) {
  match key {
    :up => @level = Level.all[max(Int(@level) - 1, 0)]
    :down => @level = Level.all[min(Int(@level) + 1, Level.all.size - 1)]
    :enter => @open(cases.deal(@level, @number))
    else => {}
  }
}

pub fn App.open(edit self, take case: Case) {
  @play = Play.new(case)
  @stopwatch = Stopwatch.new()
}

pub fn App.tick(edit self) {
  if edit @play is some(play) { play.tick() }
}

pub fn App.is_at_ending(self) -> Bool { @play?.page is some(:ending) }

// `is_in_view` says whether the ending is on the screen from now on.
pub fn App.run_stopwatch(edit self, now: Duration, is_in_view: Bool) {
  // The ending gets just the time that has passed, and none from while it was out of view.
  spec was = old @stopwatch
  spec passed = if was.last_reading is some(then) and old @play?.page is some(:ending) {
    now - then
  } else {
    0s
  }

  claim @stopwatch.total == was.total + passed

  if @is_at_ending() { @stopwatch.take_reading(now, is_in_view) } else { @stopwatch.stop() }
}

fn App.has_shown_ending(self) -> Bool { @stopwatch.total >= time_to_show_ending }
