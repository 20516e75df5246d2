import test_tabs { css, wait }
import ./views/helpers { desk_place, drag, open_by_touch, open_page, phone }

with test_tabs

test "every section fits a phone" {
  tab = open_page(size: phone)
  wait(1s)
  for section in ["Worst neighbors", "Roster and shifts", "Room and screens"] {
    tab.click(section)
    expect not tab.overflows_horizontally(css("html"))
  }
}

test "one finger drags a desk" {
  tab = open_by_touch()
  tab.finger_down(css("#plan"), 310, 190)
  tab.finger_move(css("#plan"), 570, 470)
  tab.finger_up()
  expect desk_place(tab, 2) == "translate(570 410) rotate(180)"
}

test "a finger does what a mouse does, whatever it takes hold of" {
  set_time_limit(120s)
  (piece, from, to) = each(
    ("Partition 4", (1140, 300), (1100, 600)),
    ("Partition 4", (1140, 460), (1140, 800)),
    ("Screen 1", (240, 750), (570, 470)),
    ("Desk 2", (310, 60), (240, 130)),
    ("Desk 2", (310, 130), (1290, 220)),
  )

  by_mouse = open_page(browser: "laptop")
  by_mouse.focus(piece)
  drag(by_mouse, from, to)

  tab = open_by_touch()
  tab.focus(piece)
  tab.finger_down(css("#plan"), F64(from.0), F64(from.1))
  tab.finger_move(css("#plan"), F64(to.0), F64(to.1))
  tab.finger_up()
  expect tab.is_enabled("Undo")
  expect tab.stored(:local, "plan") == by_mouse.stored(:local, "plan")
}

test "a second finger ends a drag, and doesn't take it over" {
  tab = open_by_touch()
  tab.finger_down(css("#plan"), 310, 190)
  tab.finger_down(css("#plan"), 830, 190, finger: 2)
  tab.finger_move(css("#plan"), 830, 400, finger: 2)
  tab.finger_up(finger: 2)
  tab.finger_move(css("#plan"), 570, 470)
  tab.finger_up()
  expect desk_place(tab, 2) == "translate(310 130) rotate(180)"
  expect desk_place(tab, 8) == "translate(830 130) rotate(180)"
}

test "the help opens and closes" {
  tab = open_page()
  tab.click("How it works")
  expect tab.has_text(css("dialog"), "Cancel a drag")
  tab.click("Close")
  expect tab.count(css("dialog")) == 0
}

test "random use of a sheet's dialog never breaks the page" {
  set_time_limit(180s)
  tab = open_page()
  for button in ["Roster and shifts", "Bring in a sheet"] { tab.click(button) }
  tab.paste("Cells", "Name,Shift,Desk\nPaolo,Night,25\nAna,Mid,")
  tab.run_random_steps(20)
}

test "random use never breaks the page" {
  set_time_limit(180s)
  tab = open_page()
  tab.click(each("Worst neighbors", "Roster and shifts"))
  tab.run_random_steps(40)
}
