// The state of play: which day is being traded, and how far it has got.
import ./day { Day, ticks_a_second }
import ./deal { Seat }
import ./early
import ./memory
import ./reckoning
import ./session { Session, moves_made }
import ./sound
import ./week { Week }
import ./words

pub type Phase = front | trading | paused | bell | home | account

pub var phase = Phase.front
pub var current = Session(:monday, 0)

// The week as it stood this morning, or none on a single day.
pub var morning: Week? = none

// The week with today in it, from the bell on. It stays none if the day didn't count.
pub var evening: Week? = none

// What came of the last try at closing a loop, until the loop is next changed.
pub var notice = ""

// What the day would come to if the bell rang now, and what it came to once it has.
pub live score = reckoning.score(@current.today, @current.pit.opening, @current.pit.broker)

pub live links = @current.links
pub live refusal = @current.pit.refusal(@links)
pub live proceeds = deal.proceeds(@links)

pub fn begin(today: Day) { open(Session(today, new_seed()), none) }

pub fn start_week() {
  memory.start_week(new_seed())
  continue_week()
}

pub fn continue_week() {
  // Another tab may have just finished it.
  saved = memory.look_up_week() else return show_front_page()
  open(saved.open_day(new_seed()), saved)
}

fn new_seed() -> Int { Random.below(1_000_000_000) }

fn open(take fresh: Session, take part_of: Week?) {
  @current = fresh
  @morning = part_of
  @evening = none
  @phase = :trading
  @notice = ""
}

// A day that hasn't come to its bell is given up, since only the bell saves one.
pub fn show_front_page() { @phase = :front }

pub fn show_account() { @phase = :account }

pub fn pause() {
  if @phase == :trading { @phase = :paused }
}

pub fn resume() {
  if @phase == :paused { @phase = :trading }
}

pub fn go_home_early() {
  // Going home makes no deal. Only closing a loop moves a session's goods.
  claim never uses Session.close

  // The time that's skipped is silent.
  claim never uses sound.tone except [sound.bell]

  if @phase != :paused or @current.is_in_lesson() { return }
  early.end_day(edit @current)
  ring_bell()
}

pub fn rope_in(seat: Seat) {
  if @phase != :trading or not @current.rope_in(seat) { return }
  @notice = ""
  sound.pluck(@links.size - 1)
}

pub fn let_go(seat: Seat) {
  @current.let_go(seat)
  @notice = ""
}

pub fn toggle(seat: Seat) {
  claim moves_made() <= 1

  if @links.has(seat) { let_go(seat) } else { rope_in(seat) }
}

pub fn drop_rope() {
  @current.drop_rope()
  @notice = ""
}

// The trader is in the loop, but is no longer making the signal that they were roped in on.
pub fn is_stale(seat: Seat) -> Bool {
  @links.get(seat) is some(signal) and @current.pit.signal(seat) != signal
}

pub fn shake() {
  claim moves_made() <= 1

  if @phase != :trading or @links.is_empty() { return }
  (gained, trader_count) = (copy @proceeds, @links.size)
  reason = @current.close() else {
    sound.coins(trader_count)
    @notice = words.done(gained)
    return
  }

  sound.thud()
  @notice = "No deal. {words.refusal(reason, @current.pit)}"
}

pub fn finish_drag() {
  if @current.needs_handshake() {
    @notice = "{words.barrow_change(@proceeds)} “Shake on it” will make the deal."
  } else {
    shake()
  }
}

task keep_time {
  run while @phase == :trading

  var due = Clock.monotonic()
  while not @current.is_over() {
    // Timers run late, so each tick is timed from when the last was due. A longer stall isn't made
    // up for, since nobody could play during it.
    now = Clock.monotonic()
    due = max(due + 1s / ticks_a_second, now)
    await sleep(due - now)
    @current.tick()
    if not @current.is_in_lesson() { sound_tick() }
  }

  ring_bell()
}

fn sound_tick() {
  now = @current.now
  if @current.round?.began_at == now { sound.whistle() }
  if @current.seconds_left() <= 5 and now % ticks_a_second == 0 { sound.tick() }
  for seat, trader in @current.pit.traders {
    if trader.call?.raised_at == now { sound.shout(seat) }
  }
}

fn ring_bell() {
  claim Session.drop_rope called

  if @morning is some(morning) {
    @evening = memory.count_day(morning, @current.pit.broker, @current.deals.size)
  } else {
    memory.remember(@current.today, @score)
  }

  drop_rope()
  @phase = :bell
  sound.bell()
}

task show_evening_after_bell {
  run while @phase == :bell

  await sleep(2s)
  @phase = :home
}

task pause_when_hidden {
  loop {
    await Window.wait_for(["visibilitychange"])
    if not Window.is_visible() { pause() }
  }
}

// The pause says whether the day will count, so it mustn't miss another tab's save.
task catch_up_in_pause {
  run while @phase == :paused

  loop {
    memory.catch_up()
    await Window.wait_for(["visibilitychange"])
  }
}
