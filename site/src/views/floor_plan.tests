import test_tabs { BrowserTab, css, wait }
import ../rules/sample
import ./helpers { open_page, show_period }

with test_tabs

test "the plan shows only those who are at work in the chosen period" {
  tab = open_page()
  expect tab.count(css(".desk")) == 28
  expect tab.count(css(".sitter")) == 21
  expect tab.texts(css("[data-label='20'] .sitter-name")) == ["Rafa"]

  show_period(tab, "Night")
  expect tab.count(css(".sitter")) == 7
  expect tab.texts(css("[data-label='20'] .sitter-name")) == ["Vince"]
  expect tab.count(css("[data-desk='1'] .sitter")) == 0
}

test "a desk that's out of service is crossed out and says so, on every tab" {
  tab = open_page(plan: sample.plan().with_desk_out(5, true))
  for period in ["06:00–13:00", "Day + Mid", "15:00–22:00", "Night"] {
    show_period(tab, period)
    expect tab.texts(css("[data-label='5'] text")) == ["5", "Out of service"]
    expect tab.count(css("[data-desk='5'] .cross")) == 1
    expect tab.attribute(css("[data-desk='5'] .movable"), "aria-label") == "Desk 5, out of service"
    expect tab.count(css(".desk .cross")) == 1 and tab.count(css(".desk-status")) == 1
  }

  expect tab.has_text(css(".legend"), "Out of service")
}

test "the noise map follows the period, however fast that's switched" {
  tab = open_page()
  wait(1s)
  handover = tab.attribute(css(".band.band-64"), "d")
  show_period(tab, "Night")
  wait(1s)
  expect tab.attribute(css(".band.band-64"), "d") != handover

  show_period(tab, "06:00–13:00")
  show_period(tab, "Day + Mid")
  wait(1s)
  expect tab.attribute(css(".band.band-64"), "d") == handover
}

test "an empty desk and an agent who's off shift change neither the map nor the table" {
  tab = open_page()
  before = map_and_table(tab)
  tab.press_in("Desk 5", "delete")
  tab.click("Roster and shifts")
  tab.type("Voice of Vince", "Soft")
  tab.click("Remove Tala")
  expect tab.count(css(".desk")) == 27 and map_and_table(tab) == before

  // A desk whose agent is on leave is as silent as one that's gone.
  tab.click("Roster and shifts")
  tab.type("Shift of Paolo", "On leave")
  on_leave = map_and_table(tab)
  expect on_leave.0 != before.0 and on_leave.1 != before.1
  tab.press_in("Desk 2", "delete")
  expect tab.count(css(".desk")) == 26 and map_and_table(tab) == on_leave
}

fn map_and_table(tab: BrowserTab) -> (Text?, List<Text>) {
  tab.click("Worst neighbors")
  wait(1s)
  (tab.attribute(css(".band.band-58"), "d"), tab.texts(css("#seats tbody td")))
}

// How far south a band of the noise map reaches, in centimeters.
fn southern_edge(tab: BrowserTab, level: Int) -> F64 {
  wait(1s)
  path = tab.attribute(css(".band.band-{level}"), "d") else panic("no band")
  numbers = path.replace("M", " ").replace("Z", " ").words().list().filter_map(it => it.to_float())
  numbers.chunks(2).list().map(corner => corner[1]).max() else 0.0
}

test "the map shows a selected agent's voice alone, and what a partition does to it" {
  // Paolo's 66 dB would fall to 61 at 178 cm ahead, but a partition stands at 90 cm. He's at 130.
  tab = open_page()
  tab.focus("Desk 2")
  expect southern_edge(tab, 61).is_near(220.0, 10.0)
  tab.press_in("Partition 1", "delete")
  tab.focus("Desk 2")
  expect southern_edge(tab, 61).is_near(308.0, 2.0)
}
