import test_tabs { BrowserTab, css, open_blank_tab, wait }
import ../rules/sample
import ../views/helpers { desk_place, kept_plan, notices }

with test_tabs

// Places on the sample, in centimeters.
const desk_1 = (170, 190)
const desk_3 = (450, 190)
const rafa = (830, 550)
const bare_floor = (570, 430)
const partition_4 = (1140, 300)

const desk_1_at_first = "translate(170 130) rotate(180)"

fn open_phone() -> BrowserTab {
  tab = open_blank_tab()
  tab.add_touch_screen()
  tab.visit("/")
  tab.resize(390, 800)
  wait(1s)
  tab
}

// Where a place is in the window. Fingers go by that, since the plan moves under them.
fn pixel_of(tab: BrowserTab, place: (Int, Int)) -> (F64, F64) {
  plan = tab.bounding_box(css("#plan"))
  (
    plan.x + F64(place.0 + 30) * plan.width / 1460.0,
    plan.y + F64(place.1 + 30) * plan.height / 920.0,
  )
}

fn land(tab: BrowserTab, finger: Int, pixel: (F64, F64)) {
  tab.finger_down(css("body"), pixel.0, pixel.1, finger: finger)
}

fn slide(tab: BrowserTab, finger: Int, pixel: (F64, F64)) {
  tab.finger_move(css("body"), pixel.0, pixel.1, finger: finger)
}

fn scale(tab: BrowserTab) -> F64 {
  tab.bounding_box(css("#plan")).width / tab.bounding_box(css(".zoomable-frame")).width
}

fn is_untouched(tab: BrowserTab) -> Bool {
  (kept_plan(tab) else sample.plan()) == sample.plan()
    and tab.is_disabled("Undo")
    and notices(tab) == ""
}

test "a pinch on desks, a head or a partition zooms in, and changes nothing" {
  set_time_limit(120s)
  tab = open_phone()
  (first, second) = each((desk_1, desk_3), (rafa, partition_4), (bare_floor, partition_4))
  (west, east) = (pixel_of(tab, first), pixel_of(tab, second))
  land(tab, 1, west)
  land(tab, 2, east)
  slide(tab, 1, (west.0 - 30.0, west.1))
  slide(tab, 2, (east.0 + 30.0, east.1))
  for finger in [1, 2] { tab.finger_up(finger: finger) }
  wait(1s)
  expect is_untouched(tab) and scale(tab) > 1.3
  tab.reload()
  expect is_untouched(tab) and desk_place(tab, 1) == desk_1_at_first
}

test "a second finger drops a drag, and nothing can be dragged until both have lifted" {
  tab = open_phone()
  (start, west) = (pixel_of(tab, desk_1), pixel_of(tab, (70, 190)))
  land(tab, 1, start)
  slide(tab, 1, west)
  expect desk_place(tab, 1) == "translate(70 130) rotate(180)"
  land(tab, 2, pixel_of(tab, bare_floor))
  expect desk_place(tab, 1) == desk_1_at_first
  tab.finger_up(finger: 2)
  slide(tab, 1, (west.0, west.1 + 10.0))
  tab.finger_up()
  expect is_untouched(tab) and desk_place(tab, 1) == desk_1_at_first

  land(tab, 1, start)
  slide(tab, 1, west)
  tab.finger_up()
  expect desk_place(tab, 1) == "translate(70 130) rotate(180)"
  tab.click("Undo")
  expect is_untouched(tab)
}
