// What the tests of a sheet's buttons, dialog and preview share.
import test_tabs { BrowserTab, css, wait }
import ../rules/plan { Plan }
import ../rules/sample
import ./helpers { kept_plan, open_roster }

pub fn saved_roster(tab: BrowserTab) -> List<u8> {
  tab.click("Save as CSV")
  wait(1s)
  (tab.downloads().last() else panic("nothing was saved")).body
}

pub fn open_sheet(plan: Plan? = none) -> BrowserTab {
  tab = open_roster(plan: plan)
  tab.click("Bring in a sheet")
  tab
}

pub fn paste(tab: BrowserTab, rows: [Str]) {
  tab.type("Cells", "")
  tab.paste("Cells", rows.join("\n"))
  wait(1s)
}

pub fn open_csv_file(tab: BrowserTab, bytes: [u8]) {
  tab.add_file("roster.csv", "text/csv", bytes)
  tab.type(css("dialog input[type=file]"), "roster.csv")
  wait(1s)
}

pub fn listed(tab: BrowserTab, topic: Str) -> List<Text> {
  tab.texts(css("#verdict [data-topic={topic}] li"))
}

pub fn joined(tab: BrowserTab) -> List<Text> { listed(tab, "joined") }

pub fn ignored(tab: BrowserTab) -> List<Text> { tab.texts(css("#verdict [data-topic=ignored] b")) }

// Those overheard, and then how many are added, removed, have a new shift or voice, and move.
pub fn totals(tab: BrowserTab) -> List<Text> { tab.texts(css("#verdict dd")) }

pub fn says(tab: BrowserTab) -> Text { tab.texts(css("#verdict .alert")).join("") }

pub fn plan_in(tab: BrowserTab) -> Plan { kept_plan(tab) else sample.plan() }
