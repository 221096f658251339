import ./opinion { Opinion }

test "he goes clockwise from his first seat, and leaves one step after the last" {
  round = Round { news: :frost, first_seat: 8, began_at: 100 }
  expect List.filled_by(seat_count, seat => round.reaches(seat))
    == [142, 156, 170, 184, 198, 212, 226, 240, 114, 128]
  expect not round.is_over(253) and round.is_over(254)
}

test "the bulletins are evenly spaced" {
  ticks = List.filled_by(2000, now => Int(now))
  expect ticks.filter(now => is_due(:monday, now)) == [375]
  expect ticks.filter(now => is_due(:friday, now)) == [200, 400, 600, 800, 1000]
}

// With no story to tell, `set_out` would panic and stop the clock.
test "whatever the pit thinks, he has a story about a season that's traded that day" (
  today: Day,
  opinion: Opinion,
  seed: u16,
) {
  var rng = random.new(seed)
  news = set_out(today, List.filled(seat_count, Trader { opinion, keenness: 1 }), 0, edit rng).news
  expect today.seasons().has(news.season)
  expect 3 <= opinion.worth(news.season) + news.shift <= 7
}
