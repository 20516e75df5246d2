import test_tabs { BoundingBox, BrowserTab, css, wait }
import ../rules/helpers as plans { plan_of, pose }
import ../rules/roster { Agent, Roster }
import ../rules/seating { Wish }
import ../views/helpers { desk_place, kept_plan, notices, open_page, open_with }

with test_tabs

// Mid and Night have this many agents each, who share the first desks.
fn shared_desks(crew: Int, desks: Int, name: Str = "Jose Reyes") -> Plan {
  places = List.filled_by(desks, i => pose(100 + i % 21 * 90, 100 + i / 21 * 85))
  var roster = Roster(), wishes = List<Wish>()
  for i in 0..2 * crew {
    agent =
      roster.add(Agent { name: "{name} {i + 1}", shift: if i < crew { :mid } else { :night } })
    wishes.push(Wish { agent, desk: i % crew + 1 })
  }

  Plan(plan_of(places, []).floor, roster, wishes)
}

// All of Night has to move.
fn start_night_early(tab: BrowserTab) {
  tab.click("Roster and shifts")
  tab.type("Night starts", "21:00")
  tab.click("Save hours")
}

fn lines(tab: BrowserTab) -> List<Text> { tab.texts(css("#moved li")) }

fn holds(outer: BoundingBox, inner: BoundingBox) -> Bool {
  outer.x - 1.0 <= inner.x
    and inner.x + inner.width <= outer.x + outer.width + 1.0
    and outer.y - 1.0 <= inner.y
    and inner.y + inner.height <= outer.y + outer.height + 1.0
}

fn resized(tab: BrowserTab, width: Int, height: Int) -> BoundingBox {
  tab.resize(width, height)
  BoundingBox { x: 0.0, y: 0.0, width: F64(width), height: F64(height) }
}

fn shows_line(tab: BrowserTab, window: BoundingBox, which: Str) -> Bool {
  line = tab.bounding_box(css("#moved li:{which}-child"))
  holds(window, line) and holds(tab.bounding_box(css("#moved ul")), line)
}

test "ninety moves can be read to the end a minute later, and go at an undo" {
  set_time_limit(300s)
  plan = shared_desks(90, 210)
  tab = open_with(plan)
  tab.set_frame_rate(4)
  start_night_early(tab)
  wait(1m)
  expect lines(tab) == List.filled_by(90, i => "Jose Reyes {i + 91} to desk {i + 91}")
  for (width, height) in [(1366, 900), (390, 800)] {
    window = resized(tab, width, height)
    for (by, which) in [(-9000.0, "first"), (9000.0, "last")] {
      tab.scroll_by(css("#moved ul"), 0.0, by)
      wait(1s)
      expect shows_line(tab, window, which)
    }
  }

  tab.click("Undo")
  expect kept_plan(tab) == plan and lines(tab) == []
}
