import test_tabs { css }
import ./helpers { levels, open_page, show_period }

with test_tabs

// These figures come from a separate calculation of the sample's night shift.
test "the table, the plan and the tab agree on the night shift" {
  tab = open_page()
  show_period(tab, "Night")
  rows = tab.texts(css("#seats tbody td")).chunks(6).list().map(cells => cells.join(" | "))
  expect rows == [
    "Ysa | 23 | 63 dB | Overheard | Vince at desk 20 | 61 dB",
    "Tala | 19 | 62 dB | Overheard | Vince at desk 20 | 60 dB",
    "Wena | 21 | 61 dB | Overheard | Vince at desk 20 | 60 dB",
    "Xander | 22 | 61 dB | Overheard | Vince at desk 20 | 58 dB",
    "Zeny | 24 | 61 dB | Overheard | Vince at desk 20 | 58 dB",
    // Wena ties, and is later on the roster.
    "Vince | 20 | 59 dB | Overheard | Tala at desk 19 | 54 dB",
    "Bayani | 15 | 55 dB | Borderline | Vince at desk 20 | 51 dB",
  ]

  expect levels(tab, [15, 20, 23]) == ["55", "59", "63"]
  expect tab.texts(css("[aria-selected=true] .tally")) == ["6 of 7 overheard"]
  expect tab.count(css("[aria-selected=true] .pips .rated-borderline")) == 1
}

test "an arrow runs from the worst neighbor to each seat that isn't quiet" {
  tab = open_page()
  expect tab.count(css(".arrow[data-to]")) == 19

  // Paolo's head is at 310, 130 and Bea's at 450, 130. The arrow starts and ends 34 cm from them.
  expect tab.attribute(css(".arrow[data-to='3']"), "d") == "M 341 116 Q 380 99 419 116"
  expect tab.count(css(".arrow[data-to='25']")) == 0
}

test "a name in the table selects that seat" {
  tab = open_page()
  tab.click("Bea")
  expect tab.texts(css("#inspector h2")) == ["Bea, desk 3"]
}
