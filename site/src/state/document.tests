import test_tabs { BrowserTab, wait }
import ../views/helpers { desk_place, drag, names, notices, open_page }

with test_tabs

// Renames Bea as another tab would, while this one is frozen and doesn't hear of it.
fn rename_unheard(tab: BrowserTab) -> Text {
  theirs = (tab.stored(:local, "plan") else panic("nothing is saved")).replace("Bea", "Beatriz")
  tab.store(:local, "plan", theirs, is_heard: false)
  theirs
}

test "a tab that has missed another's change catches up, and doesn't save over it" {
  tab = open_page()
  tab.press_in("Desk 2", "up")
  _ = rename_unheard(tab)
  tab.press_in("Desk 2", "up")
  expect names(tab, [3]) == ["Beatriz"]
  tab.press_in("Desk 2", "up")
  tab.reload()
  expect names(tab, [3]) == ["Beatriz"] and desk_place(tab, 2) == "translate(310 110) rotate(180)"
}

type Edit = floor | roster | seat | drag | suggestion | whole_plan | undo | redo

fn make(tab: BrowserTab, change: Edit) {
  match change {
    :floor => tab.press_in("Desk 20", "delete")
    :roster => tab.type("Shift of Paolo", "Night")
    :seat => tab.type("Desk of Paolo", "Desk 5")
    :drag => drag(tab, (310, 130), (310, 310))
    :suggestion => tab.click("Use these desks")
    :whole_plan => {
      tab.click("Plan")
      tab.click("Start an empty floor")
      tab.click("Replace")
    }
    :undo => tab.click("Undo")
    :redo => tab.click("Redo")
  }
}

test "no kind of edit is saved over a plan that it wasn't made on, or said to have been" {
  set_time_limit(120s)
  tab = open_page()
  for key in ["up", "up", "ctrl+z", "escape"] { tab.press_in("Desk 2", key) }
  tab.click("Roster and shifts")
  wait(1s)

  theirs = rename_unheard(tab)
  make(tab, each(Edit.all))
  expect tab.stored(:local, "plan") == theirs
  expect notices(tab) == "Another tab had changed the plan. It's up to date now, so try again."
  expect tab.value("Name of Beatriz") == "Beatriz"
  expect tab.is_disabled("Undo") and tab.is_disabled("Redo")
}

test "edits and undos go on working while the browser can't save them" {
  tab = open_page()
  tab.press_in("Desk 2", "up")
  tab.set_storage_full(true)
  for key in ["up", "up", "up", "ctrl+z"] { tab.press(key) }
  expect desk_place(tab, 2) == "translate(310 100) rotate(180)"
  expect tab.is_visible("Your changes couldn't be saved on this device.")

  tab.set_storage_full(false)
  tab.press("up")
  tab.reload()
  expect desk_place(tab, 2) == "translate(310 90) rotate(180)"
}
