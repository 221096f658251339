// A loop drawn through traders, and what it would come to.
import ./goods { Good, Goods, Season }
import ./signal { Signal }

// The seats go clockwise round the pit.
pub const seat_count = 10
pub type Seat = Int where 0 <= it < seat_count

// The signal that each trader was making when they were roped in, in the order that they were.
pub type Loop = Map<Seat, Signal>

// How much of one good the traders in a loop take between them, less what they give.
pub spec fn taken(links: Loop, good: Good) -> Int {
  links.values().sum(signal => signal.gain().amount(good))
}

// What's left for the broker once everyone in the loop has had what they signaled.
pub fn difference(links: Loop) -> Goods {
  claim every good: Good { result.amount(good) == -taken(links, good) }

  var left = Goods {}
  for signal in links.values() { left = left.minus(signal.gain()) }
  left
}

// If the turnips cancel out exactly, the Exchange pays a coin for each pair who shake hands.
pub fn bounty(links: Loop) -> Int {
  claim result >= 0
  claim if every season: Season { taken(links, :turnips(season)) == 0 } {
    2 * result == links.size * (links.size - 1)
  } else {
    result == 0
  }

  if difference(links).has_no_turnips() { links.size * (links.size - 1) / 2 } else { 0 }
}

// All that the broker gains by closing the loop.
pub fn proceeds(links: Loop) -> Goods {
  claim every good: Good {
    result.amount(good) + taken(links, good) == if good == :coins { bounty(links) } else { 0 }
  }

  difference(links).plus(Goods { coins: bounty(links) })
}

// A deal is seen by those who are in it, and by whoever stands next to one of them.
pub fn is_witness(links: Loop, seat: Seat) -> Bool {
  claim result == any member, _ in links { (member - seat).abs() is 0 | 1 | 9 }

  links.has(seat)
    or links.has((seat + 1) % seat_count)
    or links.has((seat + seat_count - 1) % seat_count)
}
