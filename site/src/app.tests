import test_tabs { css, open_tab }

with test_tabs

test "the poster's fingers add up to the numbers on their gloves" {
  tab = open_tab("/")
  numbers = tab.texts(css(".poster .hand")).map(text => text.to_int() else panic("not a number"))
  expect numbers == [3, 4, 7, 5, 3, 7, 2, 4, 1, 6, 4, 3]
  expect tab.count(css(".finger.up")) + 5 * tab.count(css(".thumb.up")) == numbers.sum()
}
