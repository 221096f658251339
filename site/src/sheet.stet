// The sheet of paper on which the evening adds up a day, and Friday's account adds up the week.
import ./reckoning { Score }
import ./stars { StarRow }
import ./words

// The words that differ between a day's sheet and the week's.
pub table Period | total: Str          | a_profit: Str     | empty_barrow: Str {
  day            | "Profit"            | "A profit"        | "an empty barrow"
  week           | "The week’s profit" | "A week’s profit" | "an empty barrow at Friday’s bell"
}

pub view Sheet(kicker: Str, heading: Str, children: view(), ...section) {
  <section class="sheet" ...>
    <p class="kicker">{kicker}</p>
    // The focus isn't put on a button, which an Enter meant for one last deal would press.
    <h1 tabindex="-1" autofocus>{heading}</h1>
    children()
  </section>
}

// The sums, and the stars that they earn. The children are the lines above the total.
pub view Sums(score: Score, period: Period, children: view()) {
  <dl>
    children()
    <div class="total"><dt>{period.total}</dt><dd>{words.signed(score.profit)}</dd></div>
  </dl>
  <div class="rating">
    <StarRow earned={score.stars}/>
    <p id="advice">{advice(score, period)}</p>
  </div>
}

pub view SumLine(label: Str, amount: Str) {
  <div><dt>{label}</dt><dd>{amount}</dd></div>
}

fn advice(score: Score, period: Period) -> Text {
  star = if score.stars == 0 { "a star" } else { "the next star" }
  match score.next_star {
    :needs_profit(target) => "{period.a_profit} of {target} earns {star}."
    :needs_empty_barrow => "It takes {period.empty_barrow} to earn more than one star."
    :all_earned => "They’ll speak of this {period.name} in the pit for years."
  }
}
