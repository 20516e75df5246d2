import test_tabs { BrowserTab, css, wait }
import ../rules/helpers as plans { with_limit }
import ../rules/roster { Agent, Roster }
import ../views/helpers {
  click_service_box, desk_place, drag, kept_plan, marked_desks, names, notices, open_page,
  open_roster,
}

with test_tabs

fn choose(tab: BrowserTab, item: Str) {
  tab.click("Plan")
  tab.click(item)
}

fn saved_file(tab: BrowserTab) -> Text {
  choose(tab, "Save to a file")
  wait(1s)
  tab.downloads()[0].text()
}

fn open_plan_file(tab: BrowserTab, text: Str) {
  tab.add_file("plan.json", "application/json", text.bytes)
  tab.type(css("input[type=file]"), "plan.json")
  wait(1s)
}

test "a plan that's saved to a file opens as it was" {
  tab = open_page()
  drag(tab, (310, 190), (570, 470))
  levels = tab.texts(css(".sitter .level"))
  file = saved_file(tab)
  choose(tab, "Start an empty floor")
  tab.click("Replace")
  expect tab.count(css(".desk")) == 0
  open_plan_file(tab, file)
  expect desk_place(tab, 2) == "translate(570 410) rotate(180)"
  expect tab.texts(css(".sitter .level")) == levels
}

test "a desk that's out of service is still so when its file is opened" {
  tab = open_page()
  click_service_box(tab, 5)
  file = saved_file(tab)
  choose(tab, "Load the sample floor")
  tab.click("Replace")
  expect marked_desks(tab) == []
  open_plan_file(tab, file)
  expect marked_desks(tab) == ["5"]
}

test "a file from before desks could be marked opens with them all in service" {
  file = [
    `{"floor":{"room":{"width":2000,"depth":1000},"desks":[[1,{"at":{"x":100,"y":200},`,
    `"facing":0}],[5,{"at":{"x":300,"y":200},"facing":0}]],"partitions":[],"screens":[],`,
    `"screens_owned":0,"limit":58},"roster":{"timetable":{"day":{"start":12,"end":30},`,
    `"mid":{"start":26,"end":44},"night":{"start":44,"end":12}},`,
    `"agents":[[1,{"name":"Ana","shift":"day","voice":"normal","swivel":0}],`,
    `[2,{"name":"Ben","shift":"mid","voice":"normal","swivel":0}]]},"seats":[[1,5],[2,1]]}`,
  ].join("")

  tab = open_page()
  click_service_box(tab, 5)
  open_plan_file(tab, file)
  tab.click("Replace")
  expect marked_desks(tab) == [] and names(tab, [1, 5]) == ["Ben", "Ana"]
}

test "a file that's damaged, or breaks a rule, is refused" {
  set_time_limit(120s)
  tab = open_page()
  file = saved_file(tab)
  broken = [
    "not a plan",
    file.replace(`"x":310,"y":130`, `"x":170,"y":130`),
    file.replace(`"screens_owned":8`, `"screens_owned":1`),
    file.replace(`"seats":[[1,1],`, `"seats":[`),
    file.replace(`"seats":[[1,1],`, `"seats":[[1,2],`),
    file.replace(`"seats":[[1,1],`, `"seats":[[1,99],`),
    file.replace(`"out_of_service":[]`, `"out_of_service":[1]`),
  ]

  for text in broken {
    open_plan_file(tab, text)
    expect notices(tab).contains("isn't a floor plan") and tab.is_disabled("Undo")
    wait(10s)
  }
}

test "a file that's refused only for a name says which one" {
  set_time_limit(120s)
  tab = open_page()
  file = saved_file(tab)
  for (right, wrong, notice) in [
    (`"Bea"`, `"Paolo"`, "That file has a second agent called “Paolo”."),
    (`"Vince"`, `" paolo"`, "That file has a second agent called “ paolo”."),
    (`"Bea"`, `" "`, "That file has an agent with no name."),
  ] {
    open_plan_file(tab, file.replace(right, wrong))
    expect notices(tab).contains(notice) and tab.is_disabled("Undo")
    wait(10s)
  }
}

test "any name that the roster would refuse is given as a file's fault, and no other is" {
  set_time_limit(120s)
  tab = open_page()
  file = saved_file(tab).replace(`"Paolo"`, `"Ana Lyn"`)
  for name in ["", "\u{200b}", "Ana  Lyn", "ana\u{a0}lyn", "Ana Lyn\u{feff}", "Analyn", "Ána Lyn"] {
    var roster = Roster()
    roster.add(Agent { name: "Ana Lyn", shift: none })
    expected = {
      roster.add(Agent { name, shift: none })
      "Opened the file."
    } catch problem {
      if problem == :blank { "an agent with no name" } else { "a second agent called" }
    }

    open_plan_file(tab, file.replace("Bea", name))
    expect notices(tab).contains(expected)
    if expected == "Opened the file." { tab.click("Undo") }
    wait(10s)
  }
}

test "an empty floor says what to do, and can be undone" {
  tab = open_page()
  choose(tab, "Start an empty floor")
  wait(1s)
  expect tab.texts(css(".tally")).all(tally => tally == "Nobody at work")
  expect tab.count(css(".first-step")) == 1
  expect tab.is_visible("Nobody works this shift. Add agents in the roster below.")
  tab.click("Undo")
  expect tab.count(css(".desk")) == 28
}

test "a saved plan that can't be read is owned up to" {
  tab = open_page()
  tab.store(:local, "plan", "nonsense")
  tab.reload()
  expect tab.is_visible("The plan that was saved here can't be read, so this is the sample.")
  expect tab.count(css(".desk")) == 28

  // The next edit is saved, and what was there is put aside.
  tab.press_in("Desk 2", "up")
  tab.reload()
  expect desk_place(tab, 2) == "translate(310 120) rotate(180)"
  expect tab.stored(:local, "plan.unread") == "nonsense"
}

test "a plan that an earlier version kept with a name used twice isn't lost" {
  tab = open_page()
  tab.store(:local, "plan", saved_file(tab).replace(`"Bea"`, `"Paolo"`))
  tab.reload()
  expect names(tab, [2, 3]) == ["Paolo", "Paolo 2"]
}

fn is_asking(tab: BrowserTab) -> Bool { tab.count(css("dialog")) == 1 }

test "an empty floor doesn't replace my plan unless I agree, and I can save it first" {
  tab = open_page()
  drag(tab, (310, 190), (570, 470))
  choose(tab, "Start an empty floor")
  expect is_asking(tab)
  tab.click("Cancel")
  tab.reload()
  expect tab.count(css(".desk")) == 28 and desk_place(tab, 2) == "translate(570 410) rotate(180)"

  choose(tab, "Start an empty floor")
  tab.click("Save to a file and replace")
  wait(1s)
  expect tab.count(css(".desk")) == 0 and tab.downloads().size == 1
  open_plan_file(tab, tab.downloads()[0].text())
  expect not is_asking(tab)
  expect tab.count(css(".desk")) == 28 and desk_place(tab, 2) == "translate(570 410) rotate(180)"
}

test "a file that's refused asks nothing" {
  tab = open_page()
  drag(tab, (310, 190), (570, 470))
  open_plan_file(tab, "nonsense")
  expect notices(tab).contains("isn't a floor plan") and not is_asking(tab)
  expect tab.count(css(".desk")) == 28 and desk_place(tab, 2) == "translate(570 410) rotate(180)"
}

// Each way to replace the plan, with the plan that it brings.
fn ways() -> List<(Text, Plan)> {
  [
    ("Start an empty floor", sample.empty_plan()),
    ("Load the sample floor", sample.plan()),
    ("Open", with_limit(sample.empty_plan(), 50)),
  ]
}

fn ask_for(tab: BrowserTab, way: Str, incoming: Plan) {
  if way == "Open" { open_plan_file(tab, json.encode(incoming)) } else { choose(tab, way) }
}

test "whatever would replace a plan asks first, unless nothing would be lost" {
  set_time_limit(120s)
  (way, incoming) = ways()[each(0..3)]
  (present, is_own_work) = each(
    (sample.plan(), false),
    (sample.empty_plan(), false),
    (with_limit(sample.plan(), 50), true),
    (with_limit(sample.empty_plan(), 50), true),
  )

  tab = open_page(plan: present)
  ask_for(tab, way, incoming)
  expect is_asking(tab) == (is_own_work and present != incoming)
  expect kept_plan(tab) == if is_asking(tab) { present } else { incoming }
}

test "each answer does just what it says, whatever would replace the plan" {
  set_time_limit(120s)
  (way, incoming) = ways()[each(0..3)]
  mine = with_limit(sample.empty_plan(), 61)
  tab = open_page(plan: mine)
  for answer in ["Cancel", "Escape", "Replace", "Save to a file and replace"] {
    ask_for(tab, way, incoming)
    if answer == "Escape" { tab.press("escape") } else { tab.click(answer) }
    wait(10s)
    expect not is_asking(tab)
    files = tab.downloads().filter_map(file => json.try_decode<Plan>(file.text()))
    expect files == if answer.starts_with("Save") { [mine] } else { [] }
    if answer is not ("Cancel" | "Escape") {
      expect kept_plan(tab) == incoming
      tab.click("Undo")
    }

    expect kept_plan(tab) == mine and tab.is_disabled("Undo")
  }
}

test "the file has what another tab saved while the question was open" {
  tab = open_page(plan: with_limit(sample.empty_plan(), 61))
  choose(tab, "Load the sample floor")
  newer = with_limit(sample.empty_plan(), 62)
  tab.store(:local, "plan", json.encode(newer))
  tab.click("Save to a file and replace")
  wait(1s)
  expect json.try_decode<Plan>(tab.downloads()[0].text()) == newer
}

test "a sample that's been changed and changed back asks nothing" {
  tab = open_roster()
  for desk in ["Desk 4", "Desk 1"] { tab.type("Desk of Amihan", desk) }
  choose(tab, "Start an empty floor")
  expect not is_asking(tab) and tab.count(css(".desk")) == 0
}
