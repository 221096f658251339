import ./goods { Goods }
import ./helpers { week_after }
import ./market { fresh_start }

test "the advice says what stands between the broker and the next star" {
  (bell, wording) = each(
    (Goods { coins: 60 }, "A profit of 80 earns the next star."),
    (Goods { coins: 200, spring: 1 }, "It takes an empty barrow to earn more than one star."),
    (Goods { coins: 200 }, "They’ll speak of this day in the pit for years."),
  )

  expect advice(reckoning.score(:monday, fresh_start, bell), :day) == wording
}

test "the advice says when Friday's turnips have cost stars" {
  (spring, phrase) = each((1, "empty barrow"), (0, "for years"))
  finished = week_after(List.filled(4, Goods { coins: 999 }) + [Goods { coins: 999, spring }])
  expect advice(finished.score(), :week).contains(phrase)
}
