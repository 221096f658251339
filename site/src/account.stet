// Friday's account of the week.
import fields
import extra/data_table
import ./day { Day }
import ./game
import ./market { fresh_start }
import ./reckoning { Score }
import ./stars { StarRow }
import ./week { Entry, Week }
import ./words

data Line { day: Text, entry: Entry }
Line is fields.Fields

pub view Account(finished: Week) {
  <div class="desk">
    <section class="sheet">
      <p class="kicker">"Friday night"</p>
      <h1 tabindex="-1" autofocus>"The week’s account"</h1>
      <Ledger ledger={finished.ledger}/>
      <dl>
        <div><dt>"Final purse"</dt><dd>"{finished.stock.coins}"</dd></div>
        if finished.debt > 0 {
          <div><dt>"Owed to the carter"</dt><dd>{words.signed(-finished.debt)}</dd></div>
        }
        <div><dt>"What you came with"</dt><dd>{words.signed(-fresh_start.coins)}</dd></div>
        <div class="total">
          <dt>"The week’s profit"</dt><dd>{words.signed(finished.profit())}</dd>
        </div>
      </dl>
      <div class="rating">
        <StarRow earned={finished.score().stars}/>
        <p id="advice">{advice(finished.score())}</p>
      </div>
      <button class="primary" on.click={game.show_front_page()}>"Front page"</button>
    </section>
  </div>
}

view Ledger(ledger: [Entry]) {
  live lines = List.filled_by(ledger.size, at => Line { day: Day.all[at].title, entry: ledger[at] })
  live columns = [
    data_table.column("day", "Day", sortable: false),
    data_table.column("entry.deals", "Deals", sortable: false),
    data_table.column("entry.delivered", "Turnips delivered", sortable: false),
    data_table.column("entry.profit", "Profit", sortable: false),
    data_table.column("entry.stars", "Stars", sortable: false),
  ]
  live days = data_table.table(@lines, line => line.day, @columns)

  <data_table.Table table={@days} label="The week’s days" cards={false}>
    view cell(line, field) {
      match field {
        "entry.profit" => "{words.signed(line.entry.profit)}"
        "entry.stars" => <StarRow earned={line.entry.stars}/>
        else => "{@days.cell_text(line, field)}"
      }
    }
  </data_table.Table>
}

fn advice(score: Score) -> Text {
  match score.next_star {
    :needs_profit(target) =>
      "A week’s profit of {target} earns {if score.stars == 0 { "a" } else { "the next" }} star."
    :needs_empty_barrow => "It takes an empty barrow at Friday’s bell to earn more than one star."
    :all_earned => "They’ll speak of this week in the pit for years."
  }
}
