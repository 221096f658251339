// The state of play: which day is being traded, and how far it has got.
import ./day { Day, ticks_a_second }
import ./session { Session }

pub type Phase = front | trading

pub var phase = Phase.front
pub var current = Session(:monday, 0)

pub fn begin(today: Day) {
  @current = Session(today, Random.below(1_000_000_000))
  @phase = :trading
}

pub fn leave() { @phase = :front }

task keep_time {
  run while @phase == :trading

  while not @current.is_over() {
    await sleep(1s / ticks_a_second)
    @current.tick()
  }

  leave()
}
