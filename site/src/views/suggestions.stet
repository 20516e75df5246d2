// The two suggestions, which stand beside the plan while nothing is selected.
import ../rules/advice { Advice, Proposal }
import ../rules/changes
import ../rules/exposure { Exposure }
import ../rules/roster { Roster }
import ../rules/screen_advice { Placement }
import ../rules/shifts { Shift }
import ../state/advising { Topic }
import ./move_list { MoveList }

pub view Suggestions() {
  <section id="desk-advice" class="panel" class.stale={not advising.is_current}>
    <header>
      <h2>"Quieter desks for"</h2>
      <select
        aria-label="Shift to reseat"
        value={advising.shift}
        on.change={advising.choose_shift(value)}
      >
        for shift in Shift.all { <option value={shift.name}>"{shift.label} shift"</option> }
      </select>
    </header>
    if advising.latest is some(advice) { <DeskAdvice advice={advice}/> } else { <Waiting/> }
  </section>
  <section id="screen-advice" class="panel" class.stale={not advising.is_current}>
    <header>
      <h2>"Where spare screens help most"</h2>
    </header>
    if advising.latest is some(advice) { <ScreenAdvice advice={advice}/> } else { <Waiting/> }
  </section>
}

view Waiting() {
  <p class="muted">"Working it out…"</p>
}

view DeskAdvice(advice: Advice) {
  live roster = advice.base.roster
  live crew = @roster.crew(advice.shift)

  if advice.desks is some(proposal) {
    <Outcome proposal={proposal} span="that shift"/>
    <MoveList moves={changes.moves(advice.base, proposal.plan)} roster={@roster}/>
    <Actions topic={:desks} accept="Use these desks"/>
  } else if @crew.is_empty() {
    <p class="muted">"Nobody works this shift. Add agents in the roster below."</p>
  } else {
    <p class="muted">"The search found no seating that's noticeably quieter than this one."</p>
  }
}

view ScreenAdvice(advice: Advice) {
  live agents = advice.base.roster.agents
  live spare = advice.base.floor.spare_screens()
  live count = advice.placements.size

  if advice.screens is some(proposal) {
    <Outcome proposal={proposal} span="all day"/>
    <ol class="sites">
      for i, placement in advice.placements key i {
        <li>
          <b>{site_label(i)}</b>
          " Between {@agents[placement.talker].name} and {@agents[placement.listener].name} "
          <span class="muted">{shifts_text(advice.base.roster, placement)}</span>
        </li>
      }
    </ol>
    <p class="hint">
      "Check that everyone can still get out. The page knows of no aisles or doors."
    </p>
    if @count < @spare {
      <p class="hint muted">"Any more would make little difference."</p>
    }
    if advice.desks is not none {
      <p class="hint muted">"These suit where people sit now, so settle the desks first."</p>
    }
    <Actions topic={:screens} accept="Place {@count.with_noun("screen", "screens")}"/>
  } else if @spare == 0 {
    <p class="muted">
      "There are no spare screens. Put one away, and this will find it the best place."
    </p>
  } else {
    <p class="muted">"No free place beside a desk would make a noticeable difference."</p>
  }
}

// The two may not be on the plan at the time that's shown, so this says when to find them.
fn shifts_text(roster: Roster, placement: Placement) -> Text {
  var shifts = [placement.talker, placement.listener].filter_map(agent => roster.shift_of(agent))
  shifts.dedup()
  "({shifts.map(shift => "{shift.label}").join(" + ")})"
}

// Sites have letters, since desks have numbers. After Z come A2, B2 and so on.
pub fn site_label(index: Int) -> Text {
  letter = Char(u8(65 + index % 26))
  if index < 26 { "{letter}" } else { "{letter}{index / 26 + 1}" }
}

view Outcome(proposal: Proposal, span: Str) {
  <dl class="outcome">
    <div>
      <dt>"Agents overheard"</dt>
      <dd><span>"{proposal.before.overheard} → "</span>"{proposal.after.overheard}"</dd>
    </div>
    <div>
      <dt>"Average dB, {span}"</dt>
      <dd><span>"{average_text(proposal.before)} → "</span>{average_text(proposal.after)}</dd>
    </div>
  </dl>
}

fn average_text(exposure: Exposure) -> Text { exposure.average()?.to_fixed(1) else "–" }

view Actions(topic: Topic, accept: Str) {
  <footer>
    <button
      class="small"
      aria-pressed={advising.marked == topic}
      on.click={advising.toggle_marks(topic)}
    >
      "Show {topic.name}"
    </button>
    <button
      class="small primary"
      disabled={not advising.is_current}
      on.click={advising.accept(topic)}
    >
      {accept}
    </button>
  </footer>
}
