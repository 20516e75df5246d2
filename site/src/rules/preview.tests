import ./changes { Move }
import ./helpers { crews }
import ./sample
import ./sheet_export

fn judged(rows: [Str], missing: Missing = :stay) -> Verdict {
  judge(Request { base: sample.plan(), text: rows.join("\n"), missing }).verdict
}

test "a swap is previewed as two moves, with the number overheard before and after" {
  :ready(effect) = judged(["Name,Shift,Desk", "Paolo,Day,25", "Kiko,Day,2"]) else panic("refused")
  moves = [Move { agent: 2, from: 2, to: 25 }, Move { agent: 12, from: 25, to: 2 }]
  expect effect.changes == Changes { added: [], removed: [], new_shifts: [], new_voices: [], moves }
  expect (effect.overheard_before, effect.overheard_after) == (17, 13)
}

test "someone who comes, goes or takes leave isn't counted as moving" {
  rows = ["Name,Shift,Voice", "Ana,Mid,", "Amihan,Day,Soft", "Paolo,On leave,"]
  :ready(effect) = judged(rows, missing: :remove) else panic("refused")
  expect effect.changes == Changes {
    added: [29],
    removed: List.filled_by(26, i => i + 3),
    new_shifts: [2],
    new_voices: [1],
    moves: [],
  }
}

test "a sheet that says what's so already, or lists nobody, changes nothing" {
  expect judged([each(sheet_export.write(sample.plan()), "Name,Shift", "name,shift\nBEA,day")])
    is :no_change
}

test "a wrong or overfull sheet gives no plan to apply" {
  expect judged(["Name,Shift", "Ana,Day", "Ben,Graveyard"]) is :wrong([_])
  crowd = List.filled_by(8, i => "New {i},Day")
  expect judged(["Name,Shift", crowd[..7].join("\n")]) is :ready(_)
  expect judged(["Name,Shift", crowd.join("\n")]) is :refused(_)
}

test "a desk that's out of service isn't counted as room for a sheet" {
  base = sample.plan().with_desk_out(5, true)
  :ready(effect) =
    judge(Request { base, text: crews([6, 0, 0, 0]), missing: :stay }).verdict else panic("refused")
  expect effect.changes.added.map(id => effect.plan.seats[id]) == [10, 14, 16, 21, 23, 26]
  expect judge(Request { base, text: crews([7, 0, 0, 0]), missing: :stay }).verdict
    == :refused(NoRoom { fits_without_named_desks: false })
}
