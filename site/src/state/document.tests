import test_tabs { BrowserTab, css }
import ../views/helpers { desk_place, names, notices, open_page }

with test_tabs

// Renames Bea as another tab would, while this one is frozen and doesn't hear of it.
fn rename_unheard(tab: BrowserTab) -> Text {
  theirs = (tab.stored(:local, "plan") else panic("nothing is saved")).replace("Bea", "Beatriz")
  tab.store(:local, "plan", theirs, is_heard: false)
  theirs
}

test "a tab that has missed another's change catches up, and doesn't save over it" {
  tab = open_page()
  tab.press_in("Desk 2", "up")
  _ = rename_unheard(tab)
  tab.press_in("Desk 2", "up")
  expect names(tab, [3]) == ["Beatriz"]
  tab.press_in("Desk 2", "up")
  tab.reload()
  expect names(tab, [3]) == ["Beatriz"] and desk_place(tab, 2) == "translate(310 110) rotate(180)"
}
