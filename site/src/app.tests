import test_tabs { css, open_tab }

with test_tabs

test "the first herd is drawn with its givens, and a mark at every match" {
  tab = open_tab("/")
  expect tab.count(css(".animal")) == 5 and tab.count(css(".plate")) == 37
  expect tab.count(css(".plate .given")) == 11

  // The answer is BBRGGGB BGGRRGRG GBGBBBG GRBRRRBB RGBRBGR, and the third animal is a column in.
  matches = ["0 7", "5 12", "8 15", "14 21", "16 24", "20 28", "24 32", "25 33"]
  expect tab.count(css(".mark")) == matches.size
  for plates in matches { expect tab.count(css(".mark[data-plates='{plates}']")) == 1 }
}
