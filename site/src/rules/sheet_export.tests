import ./helpers { plan_of, row_of }
import ./sample
import ./sheet { Warnings }

test "the sample is saved with its headings, and a row for each agent" {
  rows = write(sample.plan()).lines()
  expect rows.size == 29
  expect rows[..3] == ["Name,Shift,Voice,Desk", "Amihan,Day,Normal,1", "Paolo,Day,Loud,2"]
  expect rows[10] == "Iñigo,Day,Soft,15" and rows[28] == "Bayani,Night,Normal,15"
}

test "a saved roster keeps its order after a removal, and no name in it can run as a formula" {
  plan = plan_of(row_of(4), [:day, :day, :mid, :night])
  var roster = copy plan.roster
  roster.remove(1)
  roster.set_shift(2, none)
  roster.rename(3, "Cruz, Ana")
  roster.rename(4, "=1+1")
  expect write(plan.with_roster(roster)).lines()[1..]
    == ["Agent 2,On leave,Normal,", `"Cruz, Ana",Mid,Normal,3`, `"'=1+1","Night","Normal","4"`]
}

test "a saved roster gets no warning" {
  expect sheet.read(write(sample.plan()), sample.plan()).warnings
    == Warnings { joined: [], ignored: [] }
}
