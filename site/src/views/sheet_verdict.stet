// What a sheet would change, or why it can't be applied.
import ../rules/cells { Joined }
import ../rules/plan { Plan }
import ../rules/preview { Effect, Preview }
import ../rules/sheet { Fault, Mistake }
import ../rules/sheet_columns { Column, Ignored }
import ../rules/sheet_seating { NoRoom }
import ../rules/shifts { shift_label }
import ./move_list { ChangeItem, ChangeList, MoveList }

pub view SheetVerdict(preview: Preview) {
  <IgnoredColumns ignored={preview.warnings.ignored}/>
  <JoinedCells joined={preview.warnings.joined}/>
  match preview.verdict {
    :wrong(mistakes) => <MistakeList mistakes={mistakes}/>
    :refused(refusal) => <p class="alert warning" role="status">{why_refused(refusal)}</p>
    :no_change => <p class="alert" role="status">"Nothing would change."</p>
    :ready(effect) => <ChangeLists base={preview.request.base} effect={effect}/>
  }
}

view IgnoredColumns(ignored: [Ignored]) {
  if ignored.is_empty() { return }

  <p class="alert warning" role="status" data-topic="ignored">
    <span>
      "{ignored.size.with_noun("column is", "columns are")} ignored: "
      for i, column in ignored {
        if i > 0 { ", " }
        <b>
          match column.heading {
            some(heading) => { "“"<bdi>{heading}</bdi>"”" }
            none => "column {column.position}"
          }
        </b>
      }
      ". Only these headings are read: {Column.all.map(it => "{it.heading}").join(", ")}."
    </span>
  </p>
}

view JoinedCells(joined: [Joined]) {
  if joined.is_empty() { return }

  <div class="alert warning" role="status" data-topic="joined">
    <p>
      "{joined.size.with_noun("cell runs", "cells run")} over more than one line. A stray \" can join rows, so check that no agent's row is hidden here."
    </p>
    <ul class="joined">
      for i, cell in joined key i {
        <li><b>"Row {cell.row}"</b>": “"<bdi>{cell.text}</bdi>"”"</li>
      }
    </ul>
  </div>
}

view MistakeList(mistakes: [Mistake]) {
  <p class="alert warning" role="status">
    "{mistakes.size.with_noun("mistake", "mistakes")} to correct. Nothing has changed."
  </p>
  <ul class="mistakes">
    for i, mistake in mistakes key i {
      <li>
        <b>"Row {mistake.row}"</b>
        if mistake.name != "" { " (" <bdi>{mistake.name}</bdi> ")" }
        ": {reason(mistake.fault)}"
      </li>
    }
  </ul>
}

fn reason(fault: Fault) -> Text {
  match fault {
    :missing_heading(column) => "The heading {column.heading} is missing."
    :repeated_heading(column) => "The heading {column.heading} is repeated."
    :broken_quote => "A cell's quotes aren't closed properly, so the rest can't be read."
    :blank_name => "The name is blank."
    :repeated_name(first_row) => "The name repeats row {first_row}'s."
    :unknown(:shift, "") => "The shift is blank. Use Day, Mid, Night or On leave."
    :unknown(:shift, cell) => "“{cell}” isn't a shift. Use Day, Mid, Night or On leave."
    :unknown(:voice, cell) => "“{cell}” isn't a voice. Use Soft, Normal or Loud."
    :unknown(_, cell) => "There's no desk “{cell}” on the floor."
    :out_of_service(desk) => "Desk {desk} is out of service."
    :clash(desk, rows) => "Desk {desk} is also named in {rows.map(it => "row {it}").join(" and ")}, and the shifts overlap."
  }
}

fn why_refused(refusal: NoRoom) -> Str {
  if refusal.fits_without_named_desks {
    "There's no way to seat everyone with the desks that are named. It would fit without them, so empty some Desk cells."
  } else {
    "There aren't enough desks for these shifts. It wouldn't fit even without any named desks."
  }
}

view ChangeLists(base: Plan, effect: Effect) {
  (was, now, changes) = (base.roster.agents, effect.plan.roster.agents, effect.changes)

  <dl class="totals" role="status">
    <div>
      <dt>"Overheard all day"</dt>
      <dd>"{effect.overheard_before} → {effect.overheard_after}"</dd>
    </div>
    for (label, count) in [
      ("Added", changes.added.size),
      ("Removed", changes.removed.size),
      ("New shift", changes.new_shifts.size),
      ("New voice", changes.new_voices.size),
      ("Moved", changes.moves.size),
    ]
        key label {
      <div><dt>{label}</dt><dd>"{count}"</dd></div>
    }
  </dl>
  <AgentList topic="added" one="is added" many="are added" agents={changes.added}>
    view item(id) {
      agent = now[id]
      <ChangeItem
        name={agent.name}
        change="{shift_label(agent.shift)}, {agent.voice.label}{desk_text(effect.plan, id)}"
      />
    }
  </AgentList>
  <AgentList topic="removed" one="is removed" many="are removed" agents={changes.removed}>
    view item(id) {
      <ChangeItem name={was[id].name} change="{shift_label(was[id].shift)}{desk_text(base, id)}"/>
    }
  </AgentList>
  <AgentList topic="shifts" one="changes shift" many="change shift" agents={changes.new_shifts}>
    view item(id) {
      (from, to) = (shift_label(was[id].shift), shift_label(now[id].shift))
      <ChangeItem name={was[id].name} change="{from} → {to}{desk_text(effect.plan, id)}"/>
    }
  </AgentList>
  <AgentList topic="voices" one="changes voice" many="change voice" agents={changes.new_voices}>
    view item(id) {
      <ChangeItem name={was[id].name} change="{was[id].voice.label} → {now[id].voice.label}"/>
    }
  </AgentList>
  if not changes.moves.is_empty() { <MoveList moves={changes.moves} roster={base.roster}/> }
}

view AgentList(topic: Str, one: Str, many: Str, agents: [Int], item: view(Int)) {
  if agents.is_empty() { return }

  <ChangeList topic={topic} title={agents.size.with_noun("agent {one}", "agents {many}")}>
    for id in agents { item(id) }
  </ChangeList>
}

fn desk_text(plan: Plan, agent: Int) -> Text {
  plan.seats.get(agent).map(desk => ", desk {desk}") else ""
}
