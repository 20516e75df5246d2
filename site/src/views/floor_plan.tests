import test_tabs { css, open_tab, wait }
import ./helpers { show_period }

with test_tabs

test "the plan shows only those who are at work in the chosen period" {
  tab = open_tab("/")
  expect tab.count(css(".desk")) == 28
  expect tab.count(css(".sitter")) == 21
  expect tab.texts(css("[data-label='20'] .sitter-name")) == ["Rafa"]

  show_period(tab, "Night")
  expect tab.count(css(".sitter")) == 7
  expect tab.texts(css("[data-label='20'] .sitter-name")) == ["Vince"]
  expect tab.count(css("[data-desk='1'] .sitter")) == 0
}

test "the noise map follows the period, however fast that's switched" {
  tab = open_tab("/")
  wait(1s)
  handover = tab.attribute(css(".band.band-64"), "d")
  show_period(tab, "Night")
  wait(1s)
  expect tab.attribute(css(".band.band-64"), "d") != handover

  show_period(tab, "06:00–13:00")
  show_period(tab, "Day + Mid")
  wait(1s)
  expect tab.attribute(css(".band.band-64"), "d") == handover
}
