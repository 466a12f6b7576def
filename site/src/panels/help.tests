import test_tabs { css, open_tab }

with test_tabs

test "the help gives each material's speed, from the thinnest to the densest" {
  tab = open_tab("/")
  tab.press("?")
  expect tab.texts(css(".speeds .swatch"))
    == ["Air", "Ice", "Water", "Syrup", "Glass", "Crystal", "Diamond"]
  expect tab.texts(css(".speeds .share")) == ["100%", "76%", "75%", "67%", "66%", "59%", "41%"]
}

test "the help's bars get shorter as the speed does" {
  tab = open_tab("/")
  tab.press("?")
  bars = tab.bounding_boxes(css(".speeds .bar"))
  expect bars.map(bar => (100.0 * bar.width / bars[0].width).round())
    == [100.0, 76.0, 75.0, 67.0, 66.0, 59.0, 41.0]
}
