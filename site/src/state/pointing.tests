import random
import test_tabs { BrowserTab, css, wait }
import ../rules/sample
import ../views/helpers {
  desk_place, drag, kept_plan, notices, open_by_touch, open_page, phone, scale,
}

with test_tabs

// Places on the sample, in centimeters.
const desk_1 = (170, 190)
const desk_3 = (450, 190)
const pia = (690, 550)
const rafa = (830, 550)
const bare_floor = (570, 430)
const partition_4 = (1140, 300)

const desk_1_at_first = "translate(170 130) rotate(180)"

// Where a place is in the window. Fingers go by that, since the plan moves under them.
fn pixel_of(tab: BrowserTab, place: (Int, Int)) -> (F64, F64) {
  plan = tab.bounding_box(css("#plan"))
  (
    plan.x + F64(place.0 + 30) * plan.width / 1460.0,
    plan.y + F64(place.1 + 30) * plan.height / 920.0,
  )
}

fn land(tab: BrowserTab, finger: Int, pixel: (F64, F64)) {
  tab.finger_down(css("body"), pixel.0, pixel.1, finger: finger)
}

fn slide(tab: BrowserTab, finger: Int, pixel: (F64, F64)) {
  tab.finger_move(css("body"), pixel.0, pixel.1, finger: finger)
}

fn is_untouched(tab: BrowserTab) -> Bool {
  (kept_plan(tab) else sample.plan()) == sample.plan()
    and tab.is_disabled("Undo")
    and notices(tab) == ""
}

test "one finger drags a desk" {
  tab = open_by_touch()
  tab.finger_down(css("#plan"), 310, 190)
  tab.finger_move(css("#plan"), 570, 470)
  tab.finger_up()
  expect desk_place(tab, 2) == "translate(570 410) rotate(180)"
}

test "a finger does what a mouse does, whatever it takes hold of" {
  set_time_limit(120s)
  (piece, from, to) = each(
    ("Partition 4", (1140, 300), (1100, 600)),
    ("Partition 4", (1140, 460), (1140, 800)),
    ("Screen 1", (240, 750), (570, 470)),
    ("Desk 2", (310, 60), (240, 130)),
    ("Desk 2", (310, 130), (1290, 220)),
  )

  by_mouse = open_page(browser: "laptop")
  by_mouse.focus(piece)
  drag(by_mouse, from, to)

  tab = open_by_touch()
  tab.focus(piece)
  tab.finger_down(css("#plan"), F64(from.0), F64(from.1))
  tab.finger_move(css("#plan"), F64(to.0), F64(to.1))
  tab.finger_up()
  expect tab.is_enabled("Undo")
  expect tab.stored(:local, "plan") == by_mouse.stored(:local, "plan")
}

test "a second finger ends a drag, and doesn't take it over" {
  tab = open_by_touch()
  tab.finger_down(css("#plan"), 310, 190)
  tab.finger_down(css("#plan"), 830, 190, finger: 2)
  tab.finger_move(css("#plan"), 830, 400, finger: 2)
  tab.finger_up(finger: 2)
  tab.finger_move(css("#plan"), 570, 470)
  tab.finger_up()
  expect desk_place(tab, 2) == "translate(310 130) rotate(180)"
  expect desk_place(tab, 8) == "translate(830 130) rotate(180)"
}

test "a pinch on desks, a head or a partition zooms in, and changes nothing" {
  set_time_limit(120s)
  tab = open_by_touch(size: phone)
  (first, second) = each((desk_1, desk_3), (rafa, partition_4), (bare_floor, partition_4))
  (west, east) = (pixel_of(tab, first), pixel_of(tab, second))
  land(tab, 1, west)
  land(tab, 2, east)
  slide(tab, 1, (west.0 - 30.0, west.1))
  slide(tab, 2, (east.0 + 30.0, east.1))
  for finger in [1, 2] { tab.finger_up(finger: finger) }
  wait(1s)
  expect is_untouched(tab) and scale(tab) > 1.3
  tab.reload()
  expect is_untouched(tab) and desk_place(tab, 1) == desk_1_at_first
}

test "a second finger drops a drag, and nothing can be dragged until both have lifted" {
  set_time_limit(120s)
  tab = open_by_touch(size: phone)
  (start, west) = (pixel_of(tab, desk_1), pixel_of(tab, (70, 190)))
  land(tab, 1, start)
  slide(tab, 1, west)
  expect desk_place(tab, 1) == "translate(70 130) rotate(180)"
  land(tab, 2, pixel_of(tab, bare_floor))
  expect desk_place(tab, 1) == desk_1_at_first
  tab.finger_up(finger: 2)
  slide(tab, 1, (west.0, west.1 + 10.0))
  tab.finger_up()
  expect is_untouched(tab) and desk_place(tab, 1) == desk_1_at_first

  land(tab, 1, start)
  slide(tab, 1, west)
  tab.finger_up()
  expect desk_place(tab, 1) == "translate(70 130) rotate(180)"
  tab.click("Undo")
  expect is_untouched(tab)
}

test "a third finger drags nothing, even once it's the only one that's down" {
  set_time_limit(120s)
  tab = open_by_touch(size: phone)
  for i, place in [desk_1, desk_3, rafa] { land(tab, i + 1, pixel_of(tab, place)) }
  for finger in [1, 2] { tab.finger_up(finger: finger) }
  slide(tab, 3, pixel_of(tab, pia))
  tab.finger_up(finger: 3)
  expect is_untouched(tab)

  land(tab, 1, pixel_of(tab, rafa))
  slide(tab, 1, pixel_of(tab, pia))
  tab.finger_up()
  expect notices(tab) == "Sent Rafa to desk 19, Pia to desk 20."
}

// One of each thing that a finger can land on. The handles show when their piece is selected.
const spots = [
  ("Desk 1", desk_1),
  ("Desk 1", rafa),
  ("Desk 1", bare_floor),
  ("Desk 1", partition_4),
  ("Desk 1", (240, 750)),
  ("Desk 2", (310, 60)),
  ("Partition 4", (1140, 460)),
]

fn between(from: (F64, F64), to: (F64, F64), share: F64) -> (F64, F64) {
  (from.0 + (to.0 - from.0) * share, from.1 + (to.1 - from.1) * share)
}

test "wherever two fingers land, and however they leave, they zoom as they spread and edit nothing" {
  set_time_limit(240s)
  tab = open_by_touch(size: phone)
  var dice = random.new(1)
  for i, (selected, place) in spots {
    for _ in 0..3 {
      tab.press_in("Zoom and pan", "0")
      tab.focus(selected)
      wait(1s)
      var first = pixel_of(tab, place)
      second = pixel_of(tab, spots[(i + 1 + dice.below(spots.size - 1)) % spots.size].1)
      land(tab, 1, first)
      if dice.below(2) == 0 {
        first = (first.0 - 15.0, first.1)
        slide(tab, 1, first)
      }

      land(tab, 2, second)
      slide(tab, 1, between(first, second, -0.25))
      slide(tab, 2, between(first, second, 1.25))
      expect (scale(tab) - 1.5).abs() < 0.02

      // One finger stays and moves on, and the other may come back.
      (leaves, stays) = if dice.below(2) == 0 { (1, 2) } else { (2, 1) }
      tab.finger_up(finger: leaves)
      slide(tab, stays, between(first, second, 0.5))
      if dice.below(2) == 0 {
        land(tab, leaves, first)
        slide(tab, leaves, second)
        tab.finger_up(finger: leaves)
      }

      if dice.below(3) == 0 { tab.cancel_touch() } else { tab.finger_up(finger: stays) }
      expect is_untouched(tab)
    }
  }
}

test "a pinch changes nothing though one of its fingers misses the plan" {
  set_time_limit(120s)
  tab = open_by_touch(size: phone)
  (on_desk, legend) = (pixel_of(tab, desk_1), pixel_of(tab, (700, 1150)))
  landings = each([(1, on_desk), (2, legend)], [(2, legend), (1, on_desk)])
  for (finger, pixel) in landings { land(tab, finger, pixel) }
  slide(tab, 1, pixel_of(tab, (70, 190)))
  for finger in [2, 1] { tab.finger_up(finger: finger) }
  expect is_untouched(tab)
}

test "two fingers pan a plan that's zoomed in, whatever they're on" {
  set_time_limit(120s)
  tab = open_by_touch(size: phone)
  tab.click("Zoom in")
  wait(1s)
  places = each([rafa, (690, 260)], [bare_floor, rafa])
  pixels = places.map(place => pixel_of(tab, place))
  for i, pixel in pixels { land(tab, i + 1, pixel) }
  for i, (x, y) in pixels { slide(tab, i + 1, (x - 20.0, y + 15.0)) }
  (x, y) = pixel_of(tab, places[0])
  expect (x - pixels[0].0 + 20.0).abs() < 1.0 and (y - pixels[0].1 - 15.0).abs() < 1.0
  for finger in [1, 2] { tab.finger_up(finger: finger) }
  expect is_untouched(tab) and scale(tab).to_fixed(2) == "2.00"
}
