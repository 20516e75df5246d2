import test_tabs { css, open_tab }

with test_tabs

test "the plan shows only those who are at work in the chosen period" {
  tab = open_tab("/")
  expect tab.count(css(".desk")) == 28
  expect tab.count(css(".sitter")) == 21
  expect tab.texts(css("[data-desk='20'] .sitter-name")) == ["Rafa"]

  tab.click(css("[role=tab]", showing: "Night"))
  expect tab.count(css(".sitter")) == 7
  expect tab.texts(css("[data-desk='20'] .sitter-name")) == ["Vince"]
  expect tab.count(css("[data-desk='1'] .sitter")) == 0
}
