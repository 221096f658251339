// Puts the game's numbers and events into words.
import ./cast
import ./goods { Goods, Season }
import ./market { Market, Refusal }
import ./opinion { News }

pub fn clock(seconds: Int) -> Text { "{seconds / 60}:{(seconds % 60).zero_pad(2)}" }

pub fn signed(number: Int) -> Text {
  if number < 0 { "−{-number}" } else if number > 0 { "+{number}" } else { "0" }
}

// Joins the parts as in "a, b and c".
fn listed(parts: [Text]) -> Text {
  if parts.size <= 2 { return parts.join(" and ") }
  "{parts[..parts.size - 1].join(", ")} and {parts[parts.size - 1]}"
}

// Lists the turnips that there are more than none of, as in "2 spring and 1 winter".
pub fn turnips(held: Goods) -> Text { listed(heaps(held)) }

fn heaps(held: Goods) -> List<Text> {
  Season.all
    .filter(season => held.turnips(season) > 0)
    .map(season => "{held.turnips(season)} {season.name}")
}

// Says what a week's next day opens with, as in "0 coins, 4 spring and 4 owed".
pub fn holdings(stock: Goods, debt: Int) -> Text {
  var parts = [stock.coins.with_noun("coin", "coins")] + heaps(stock)
  if stock.has_no_turnips() { parts.push("an empty barrow") }
  if debt > 0 { parts.push("{debt} owed") }
  listed(parts)
}

// Says what a story does to a price, as in "spring up 3".
pub fn price_move(news: News) -> Text {
  "{news.season.name} {if news.shift > 0 { "up" } else { "down" }} {news.shift.abs()}"
}

pub fn refusal(reason: Refusal, pit: Market) -> Text {
  match reason {
    :too_late => "The bell has rung."
    :nobody => "Nobody is in the loop."
    :changed(seat) if pit.signal(seat) is none => "{cast.name(seat)}’s hands have dropped."
    :changed(seat) => "{cast.name(seat)}’s signal has changed."
    :short_of_turnips(season, count) => "You’re {count} {season.name} short."
    :short_of_coins(count) => "You’re {count.with_noun("coin", "coins")} short."
  }
}

// Says what a loop would do to the barrow.
pub fn barrow_change(proceeds: Goods) -> Text {
  match (turnips(proceeds), turnips(Goods {}.minus(proceeds))) {
    ("", "") => "Everything cancels out."
    (added, "") => "You’d be left with {added}."
    ("", removed) => "You’d be rid of {removed}."
    (added, removed) => "You’d be rid of {removed}, but left with {added}."
  }
}

pub fn done(proceeds: Goods) -> Text {
  coins = proceeds.coins.abs().with_noun("coin", "coins")
  money = if proceeds.coins < 0 { "You paid {coins}." } else { "You kept {coins}." }
  added = turnips(proceeds)
  if added == "" { "Deal! {money}" } else { "Deal! {money} Your barrow took {added}." }
}

expect barrow_change(Goods { spring: 2, autumn: -1, winter: 3 })
  == "You’d be rid of 1 autumn, but left with 2 spring and 3 winter."

expect barrow_change(Goods { spring: 1, autumn: 2, winter: 3 })
  == "You’d be left with 1 spring, 2 autumn and 3 winter."

expect turnips(Goods {}) == "" and turnips(Goods { autumn: 4 }) == "4 autumn"
expect holdings(Goods { coins: 1, autumn: 2, winter: 3 }, 0) == "1 coin, 2 autumn and 3 winter"
expect clock(65) == "1:05"
expect [signed(-3), signed(0), signed(4)] == ["−3", "0", "+4"]
