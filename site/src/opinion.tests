// What a player would make of each headline: a shortage or a craze makes turnips dearer, and a glut
// or a snub makes them cheaper. It's written from the words, and not from the table of news.
const readings: List<(Text, Season, Int)> = [
  ("frost flattens", :spring, 3),
  ("Duchess seen enjoying", :spring, 2),
  ("through the floor", :spring, -3),
  ("prefer radishes", :spring, -2),
  ("Goats loose", :autumn, 3),
  ("Every child to carve", :autumn, 2),
  ("Lost barge", :autumn, -3),
  ("discover the pumpkin", :autumn, -2),
  ("Navy orders", :winter, 3),
  ("cure baldness", :winter, 2),
  ("cellar found full", :winter, -3),
  ("sheep tired", :winter, -2),
]

test "each story moves the season that its headline is about, the way that it suggests" {
  even = Opinion { spring: 5, autumn: 5, winter: 5 }
  for news in News.all {
    (_, season, shift) = readings.first_where(it => news.headline.contains(it.0))
      else panic("a new headline needs a reading")
    for other in Season.all {
      expect even.after_news(news).worth(other) == 5 + (if other == season { shift } else { 0 })
      expect other == season or not news.headline.lower_ascii().contains(other.name)
    }
  }
}
