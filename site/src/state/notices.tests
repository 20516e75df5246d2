import json
import test_tabs { BoundingBox, BrowserTab, becomes_true, css, wait }
import ../rules/helpers as plans { plan_of, pose }
import ../rules/roster { Agent, Roster }
import ../rules/seating { Wish }
import ../views/helpers { desk_place, holds, kept_plan, notices, open_page, open_roster, phone }

with test_tabs

// Mid and Night have this many agents each, who share the first desks.
fn shared_desks(crew: Int, desks: Int, name: Str = "Jose Reyes") -> Plan {
  places = List.filled_by(desks, i => pose(100 + i % 21 * 90, 100 + i / 21 * 85))
  var roster = Roster(), wishes = List<Wish>()
  for i in 0..2 * crew {
    agent =
      roster.add(Agent { name: "{name} {i + 1}", shift: if i < crew { :mid } else { :night } })
    wishes.push(Wish { agent, desk: i % crew + 1 })
  }

  Plan(plan_of(places, []).floor, roster, wishes)
}

// All of Night has to move.
fn start_night_early(tab: BrowserTab) {
  tab.click("Roster and shifts")
  tab.type("Night starts", "21:00")
  tab.click("Save hours")
}

fn lines(tab: BrowserTab) -> List<Text> { tab.texts(css("#moved li")) }

fn resized(tab: BrowserTab, width: Int, height: Int) -> BoundingBox {
  tab.resize(width, height)
  BoundingBox { x: 0.0, y: 0.0, width: F64(width), height: F64(height) }
}

fn shows_line(tab: BrowserTab, window: BoundingBox, which: Str) -> Bool {
  line = tab.bounding_box(css("#moved li:{which}-child"))
  holds(window, line) and holds(tab.bounding_box(css("#moved ul")), line)
}

test "ninety moves can be read to the end a minute later, and go at an undo" {
  set_time_limit(300s)
  plan = shared_desks(90, 210)
  tab = open_page(plan: plan)
  tab.set_frame_rate(4)
  start_night_early(tab)
  wait(1m)
  expect lines(tab) == List.filled_by(90, i => "Jose Reyes {i + 91} to desk {i + 91}")
  for (width, height) in [(1366, 900), (390, 800)] {
    window = resized(tab, width, height)
    for (by, which) in [(-9000.0, "first"), (9000.0, "last")] {
      tab.scroll_by(css("#moved ul"), 0.0, by)
      wait(1s)
      expect shows_line(tab, window, which)
    }
  }

  tab.click("Undo")
  expect kept_plan(tab) == plan and lines(tab) == []
}

test "a notice of any number of moves, with names of any length, can be read to its end in any window" {
  set_time_limit(240s)
  crew = each(5, 6, 30)
  name = each("Jo", "Reyes".repeat(40))
  tab = open_page(plan: shared_desks(crew, 2 * crew, name: name))
  start_night_early(tab)
  moves = List.filled_by(crew, i => "{name} {crew + i + 1} to desk {crew + i + 1}")
  if crew <= 5 {
    expect notices(tab) == "Sent {moves.join(", ")}." and lines(tab) == []
  } else {
    expect notices(tab) == "" and lines(tab) == moves
  }

  (box, last) = if crew <= 5 {
    (".toast", ".toast > span")
  } else {
    ("#moved ul", "#moved li:last-child")
  }

  for (width, height) in [(1366, 900), (390, 800), (740, 340)] {
    expect holds(resized(tab, width, height), tab.bounding_box(css(box)))
    expect not tab.overflows_horizontally(css("{box}, {last}"))
    tab.scroll_by(css(box), 0.0, 9000.0)
    wait(500ms)
    end = tab.bounding_box(css(last))
    bottom_edge = BoundingBox { ..end, y: end.y + end.height, height: 0.0 }
    expect holds(tab.bounding_box(css(box)), bottom_edge)
  }
}

fn open_long_list() -> BrowserTab {
  tab = open_page(plan: shared_desks(30, 60), size: phone)
  start_night_early(tab)
  tab
}

test "a finger or the keys reach the end of the list too, and close it" {
  set_time_limit(120s)
  tab = open_long_list()
  window = resized(tab, 390, 800)
  boxes = tab.bounding_boxes(css("#moved li"))
  expect every i in 1..boxes.size { boxes[i].y >= boxes[i - 1].y + boxes[i - 1].height - 1.0 }
  expect shows_line(tab, window, "first") and not shows_line(tab, window, "last")

  is_by_keys = each(true, false)
  if is_by_keys {
    tab.press("end")
  } else {
    for _ in 0..2 {
      tab.finger_down(css("#moved"), 100, 200)
      tab.finger_move(css("#moved"), 100, -200)
      tab.finger_up()
    }
  }

  expect becomes_true(5s, () => shows_line(tab, window, "last"))
  if is_by_keys {
    for key in ["shift+tab", "enter"] { tab.press(key) }
  } else {
    tab.tap("Close the list")
  }

  expect lines(tab) == [] and tab.is_enabled("Undo")
}

test "the list outlasts all that leaves the plan alone, covers no dialog, and goes at any change" {
  set_time_limit(240s)
  tab = open_long_list()
  tab.click(css("[data-desk='1'] .desk-top"))
  tab.press_in("Desk 1", "escape")
  tab.type("Name of Jose Reyes 1", " ")
  tab.press("enter")
  expect notices(tab) == "An agent needs a name."
  wait(10s)
  for (opener, closer) in [("Bring in a sheet", "Cancel"), ("How it works", "Close")] {
    tab.press_in(opener, "enter")
    tab.click(closer)
  }

  expect lines(tab).size == 30
  match each("edit", "undo", "another tab") {
    "edit" => tab.press_in("Desk 1", "up")
    "undo" => for key in ["ctrl+z", "ctrl+shift+z"] { tab.press(key) }
    else => tab.store(:local, "plan", json.encode(shared_desks(2, 4)))
  }

  expect lines(tab) == []
}

test "nudging one chair against another says so once, and again when that has gone" {
  set_time_limit(120s)
  tab = open_page()
  tab.focus("Desk 1")
  for _ in 0..20 { tab.press("right") }
  expect desk_place(tab, 1) == "translate(250 130) rotate(180)"
  expect notices(tab) == "That would put one chair on top of another."
  wait(6s)
  expect notices(tab) == ""
  tab.press("right")
  expect notices(tab) == "That would put one chair on top of another."
}

test "a short notice of who moved goes by itself" {
  tab = open_page()
  tab.press_in("Desk 15", "o")
  expect notices(tab) == "Sent Iñigo to desk 5, Bayani to desk 1."
  wait(6s)
  expect notices(tab) == "" and lines(tab) == []
}

test "going on leave gets no notice, and coming back names the new desk" {
  tab = open_roster()
  tab.type("Shift of Paolo", "On leave")
  expect notices(tab) == ""
  tab.type("Shift of Paolo", "Night")
  expect notices(tab) == "Sent Paolo to desk 1."
}

test "taking suggested desks doesn't list their moves again" {
  tab = open_page()
  wait(1s)
  expect tab.texts(css("#desk-advice h3")) == ["7 agents move"]
  tab.click("Use these desks")
  expect notices(tab) == "The Night shift has its new desks." and tab.count(css("#moved")) == 0
}

type Cause = refusal | move | replacement | sheet | suggestion

// Leaves the plan as it was, so that doing it again gives the same words.
fn give_notice(tab: BrowserTab, cause: Cause) {
  match cause {
    :refusal => {
      tab.type("Name", "Paolo")
      tab.press("enter")
    }
    :move => tab.press_in("Desk 15", "o")
    :replacement => for button in ["Plan", "Start an empty floor"] { tab.press_in(button, "enter") }
    :sheet => {
      tab.press_in("Bring in a sheet", "enter")
      tab.paste("Cells", "Name,Shift\nBea,Night")
      wait(300ms)
      tab.press_in("Apply", "enter")
    }
    :suggestion => {
      wait(300ms)
      tab.press_in("Use these desks", "enter")
    }
  }

  if tab.is_enabled("Undo") { tab.press_in("Undo", "enter") }
}

test "no kind of notice shows twice at once, and each comes again once it's dismissed" {
  set_time_limit(180s)
  tab = open_roster()
  cause = each(Cause.all)
  give_notice(tab, cause)
  first = notices(tab)
  give_notice(tab, cause)
  expect tab.count(css(".toast")) == 1 and notices(tab) == first

  // The pointer keeps a toast past its time.
  tab.hover(css(".toast"))
  wait(8s)
  give_notice(tab, cause)
  expect notices(tab) == first

  tab.click("Dismiss")
  expect notices(tab) == ""
  give_notice(tab, cause)
  expect notices(tab) == first
}

test "when an agent goes back and forth, the notice that lasts longest has their present desk" {
  set_time_limit(120s)
  tab = open_roster()
  tab.type("Name of Paolo", "Paolo  Cruz")
  tab.press("enter")
  menu = css("[aria-label^='Desk of Paolo']")
  last = each(5, 10, 16)
  for desk in [5, 10, 14, 16, 14, last] {
    wait(500ms)
    tab.type(menu, "Desk {desk}")
  }

  shown = tab.texts(css(".toast"))
  expect Set.of(shown).size == shown.size and tab.is_focused(menu)
  expect notices(tab).starts_with("Sent Paolo Cruz to desk {last}. Sent Paolo Cruz to desk 14.")
  wait(4700ms)
  expect notices(tab) == "Sent Paolo Cruz to desk {last}."
}
