// The whole program's state: the title screen, and the case that's being played.
import random { Rng }
import extra/tui { Key }
import ./cases { Case }
import ./levels { Level }
import ./play { Play }

// `level` and `number` name the case that the title screen offers.
pub type App {
  pub readonly level: Level,
  pub readonly number: Size,
  pub readonly play: Play? = none,
  pub readonly is_asking: Bool = false,  // whether the player really means to quit
  pub readonly has_quit: Bool = false,
  pub readonly ending_timed_at: Duration? = none,  // the last reading, while the ending is in view
  rng: Rng,
}
  claim every pub method except [press, open] { @play?.case == (old @play)?.case }

  // Only a key can quit, or bring up the question.
  claim every pub method except [press] {
    @has_quit == old @has_quit and (old @is_asking or not @is_asking)
  }

pub fn App.new(level: Level, number: Size?, seed: Int) -> App {
  var rng = random.new(seed)
  first = number else draw_number(edit rng)
  App { level, number: first, rng }
}

fn draw_number(edit rng: Rng) -> Size { rng.between(1, cases.numbers_drawn) }

// `has_room` says whether the window is large enough to show the game.
pub fn App.press(edit self, key: Key, has_room: Bool) {
  // Until its ending has been on the screen for a second, a case is only lost by a y that answers
  // the question.
  spec is_yes = old @is_asking and key is :char('y')
  spec is_mid_case = old @play is some(before) and before.ending_time < 1s
  claim if is_mid_case and not is_yes { @play is not none and @has_quit == old @has_quit }

  // q asks in the middle of a case, and otherwise quits. Any answer puts the question away.
  spec is_q = not old @is_asking and key is :char('q')
  claim @is_asking == (is_q and is_mid_case)
  claim @has_quit == (old @has_quit or is_yes or (is_q and not is_mid_case))

  // Neither q nor its answer reaches the game, and nor does any key while the window is too small.
  spec reaches_game = has_room and not old @is_asking and key is not :char('q')
  claim if not reaches_game {
    @play == old @play and @level == old @level and @number == old @number
  }

  // A case is only put away by n at an ending that's been shown. Any other key is pressed in it,
  // once.
  claim if reaches_game and old @play is some(before) {
    if before.page is :ending and not is_mid_case and key is :char('n') {
      @play is none
    } else {
      @play == before.after(key)
    }
  }

  // Enter on the title screen opens the case that's offered, just as it was dealt.
  claim if reaches_game and old @play is none {
    if key is :enter { @play?.case == cases.deal(old @level, old @number) } else { @play is none }
  }

  if @is_asking {
    @is_asking = false
    if key is :char('y') { @has_quit = true }
  } else if key is :char('q') {
    if @play is some(play) and not play.has_shown_ending() {
      @is_asking = true
    } else {
      @has_quit = true
    }
  } else if has_room {
    @press_in_game(key)
  }
}

// Puts the question away, if it's being asked.
pub fn App.play_on(edit self) { @is_asking = false }

fn App.press_in_game(edit self, key: Key) {
  edit play = @play else return @press_on_title(key)
  if play.page is :ending and play.has_shown_ending() and key is :char('n') {
    @play = none
    @number = draw_number(edit @rng)
  } else {
    play.press(key)
  }
}

fn App.press_on_title(edit self, key: Key) {
  match key {
    :up => @level = Level.all[max(Int(@level) - 1, 0)]
    :down => @level = Level.all[min(Int(@level) + 1, Level.all.size - 1)]
    :enter => @open(cases.deal(@level, @number))
    else => {}
  }
}

pub fn App.open(edit self, take case: Case) { @play = Play.new(case) }

pub fn App.tick(edit self) {
  if edit @play is some(play) { play.tick() }
}

// Counts the time since the last call, if the ending was in view then. `is_in_view` says whether it
// is from now on.
pub fn App.time_ending(edit self, now: Duration, is_in_view: Bool) {
  // The ending gets just the time that has passed, and none from while it was out of view.
  claim if old @play is some(before) and @play is some(after) {
    passed = if old @ending_timed_at is some(then) and before.page is :ending {
      now - then
    } else {
      0s
    }

    after.ending_time == before.ending_time + passed
  }

  if @ending_timed_at is some(then) and edit @play is some(play) {
    play.add_ending_time(now - then)
  }

  @ending_timed_at = if is_in_view { now } else { none }
}
