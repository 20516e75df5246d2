import test_tabs { BoundingBox, BrowserTab, css, role, wait }
import ./helpers { frame, holds, open_page, point_to, scale }

with test_tabs

fn zoom_in(tab: BrowserTab, times: Int) {
  for _ in 0..times { tab.press_in("Zoom and pan", "+") }
  wait(1s)
}

test "a desk that Tab reaches comes into view, at the same zoom" {
  set_time_limit(120s)
  tab = open_page()
  zoom_in(tab, 3)
  before = scale(tab).to_fixed(2)
  expect not holds(frame(tab), tab.bounding_box("Desk 28"))
  for _ in 0..28 { tab.press("tab") }
  wait(1s)
  expect tab.is_focused("Desk 28") and holds(frame(tab), tab.bounding_box("Desk 28"))
  expect scale(tab).to_fixed(2) == before
}

// Whether the selected piece shows, in the frame and the window. A long one need only show its
// middle.
fn shows_selection(tab: BrowserTab, window: BoundingBox) -> Bool {
  wait(500ms)
  var piece = tab.bounding_box(css(".movable[aria-pressed=true]"))
  if piece.width > frame(tab).width or piece.height > frame(tab).height {
    (x, y) = (piece.x + piece.width / 2.0, piece.y + piece.height / 2.0)
    piece = BoundingBox { x, y, width: 0.0, height: 0.0 }
  }

  holds(frame(tab), piece) and holds(window, piece)
}

fn open_zoomed(width: Int, height: Int, times: Int) -> (BrowserTab, BoundingBox) {
  tab = open_page(size: (width, height))
  zoom_in(tab, times)
  (tab, BoundingBox { x: 0.0, y: 0.0, width: F64(width), height: F64(height) })
}

test "every piece comes into view, going either way, in a window of any shape" {
  set_time_limit(180s)
  (width, height, times, key) = each((1366, 600, 4, "tab"), (390, 800, 1, "shift+tab"))
  (tab, window) = open_zoomed(width, height, times)
  before = scale(tab).to_fixed(2)
  if key == "shift+tab" { tab.focus("Zoom in") }
  for _ in 0..34 {
    tab.press(key)
    expect shows_selection(tab, window)
  }

  expect scale(tab).to_fixed(2) == before and before != "1.00"
}

test "a piece comes into view however else the keys select it" {
  set_time_limit(120s)
  (tab, window) = open_zoomed(1366, 900, 4)
  for button in ["Amihan", "Add a desk", "Migs", "Add a partition", "Amihan", "Add a screen"] {
    tab.press_in(role(:button, button), "enter")
    expect shows_selection(tab, window)
  }

  // The wheel can pan away from the piece that has the focus.
  for key in ["space", "enter"] {
    tab.press_in("Desk 28", "escape")
    tab.scroll_by(css(".zoomable-frame"), -900.0, 0.0)
    wait(1s)
    expect not holds(frame(tab), tab.bounding_box("Desk 28"))
    tab.press(key)
    expect shows_selection(tab, window)
  }
}

test "the plan stays still when a piece that's partly out of view is taken hold of" {
  set_time_limit(120s)
  tab = open_page()
  tab.click("Zoom in")
  tab.press("tab")
  wait(1s)
  before = tab.bounding_box(css("#plan"))
  expect not holds(frame(tab), tab.bounding_box("Desk 24"))

  match each("click", "tap", "hold and Tab") {
    "tap" => {
      tab.finger_down(css("#plan"), 970, 652)
      tab.finger_up()
    }
    way => {
      point_to(tab, 970, 652)
      tab.pointer_down()
      if way == "click" { tab.pointer_up() } else { tab.press("tab") }
    }
  }

  wait(1s)
  expect tab.count(css("#inspector")) == 1 and tab.bounding_box(css("#plan")) == before
}
