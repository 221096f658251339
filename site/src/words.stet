// Puts the game's numbers and events into words.

pub fn clock(seconds: Int) -> Text { "{seconds / 60}:{(seconds % 60).zero_pad(2)}" }

pub fn signed(number: Int) -> Text {
  if number < 0 { "−{-number}" } else if number > 0 { "+{number}" } else { "0" }
}

expect clock(65) == "1:05"
expect [signed(-3), signed(0), signed(4)] == ["−3", "0", "+4"]
