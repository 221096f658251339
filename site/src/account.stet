// Friday's account of the week.
import fields
import extra/data_table
import ./day { Day }
import ./game
import ./market { fresh_start }
import ./sheet { Sheet, SumLine, Sums }
import ./stars { StarRow }
import ./week { Entry, Week }
import ./words

data Line { day: Text, entry: Entry }
Line is fields.Fields

pub view Account(finished: Week) {
  <div class="desk">
    <Sheet class="account" kicker="Friday night" heading="The week’s account">
      <Ledger ledger={finished.ledger}/>
      <Sums score={finished.score()} period={:week}>
        <SumLine label="Final purse" amount="{finished.stock.coins}"/>
        if finished.debt > 0 {
          <SumLine label="Owed to the carter" amount={words.signed(-finished.debt)}/>
        }
        <SumLine label="What you came with" amount={words.signed(-fresh_start.coins)}/>
      </Sums>
      <button class="primary" on.click={game.show_front_page()}>"Front page"</button>
    </Sheet>
  </div>
}

view Ledger(ledger: [Entry]) {
  live lines = List.filled_by(ledger.size, at => Line { day: Day.all[at].title, entry: ledger[at] })
  live columns = [
    data_table.column("day", "Day", sortable: false),
    data_table.column("entry.deals", "Deals", sortable: false),
    data_table.column("entry.delivered", "Turnips delivered", sortable: false),
    data_table.column("entry.profit", "Profit", sortable: false),
    data_table.column("entry.stars", "Stars", sortable: false),
  ]
  live days = data_table.table(@lines, line => line.day, @columns)

  <data_table.Table table={@days} label="The week’s days" cards={false}>
    view cell(line, field) {
      match field {
        "entry.profit" => "{words.signed(line.entry.profit)}"
        "entry.stars" => <StarRow earned={line.entry.stars}/>
        else => "{@days.cell_text(line, field)}"
      }
    }
  </data_table.Table>
}
