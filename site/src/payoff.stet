// The moment after a deal: turnips fly across the pit, and the difference floats up from it.
import ./deal { Loop }
import ./floor { Turnip }
import ./rope { Rope }
import ./screen
import ./signal { Lot }
import ./stage { Point }
import ./words

pub view Payoff(links: Loop) {
  <g class="payoff" aria-hidden="true">
    <g class="fading"><Rope stage={screen.shape} seats={links.keys()}/></g>
    for seat, signal in links key seat {
      at = screen.shape.seat(seat)
      match signal {
        :sell(lot, _) => <Flight lot={lot} at={at} is_inward={true}/>
        :buy(lot, _) => <Flight lot={lot} at={at} is_inward={false}/>
        :swap(gives, wants) => {
          <Flight lot={gives} at={at} is_inward={true}/>
          <Flight lot={wants} at={at} is_inward={false}/>
        }
      }
    }
    <text class="gain" y="20">{words.signed(deal.proceeds(links).coins)}</text>
  </g>
}

view Flight(lot: Lot, at: Point, is_inward: Bool) {
  for i in 0..lot.count {
    <g
      class="flying"
      class.outward={not is_inward}
      style.--x="{at.x}px"
      style.--y="{at.y}px"
      style.--order={i}
    >
      <Turnip season={lot.season}/>
    </g>
  }
}
