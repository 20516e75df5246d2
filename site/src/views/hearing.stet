// What one agent's callers hear: the loudest neighbors, and how one of those voices gets there.
import ../rules/rating
import ../rules/spill { Reading }
import ../state/document
import ../state/viewing
import ./seat_table { RatingBadge, level_text }
import ./voice_path { SideView, Sum }

const listed_count = 3

pub view Hearing(reading: Reading) {
  var chosen_agent: Int? = none
  live loudest = reading.voices.sorted_by(heard => -heard.power).first_items(listed_count).list()
  live shown = @loudest.first_where(heard => heard.agent == @chosen_agent) else reading.worst()

  if @shown is some(shown) {
    path = spill.path_between(
      spill.talker(document.plan, shown.agent),
      spill.talker(document.plan, reading.agent),
      document.plan.floor.barriers(),
    )

    <p class="headline">
      <strong>{level_text(rating.level_of(reading.total()))}</strong>
      <span class="muted">"from {reading.voices.size.with_noun("neighbor", "neighbors")}"</span>
      <RatingBadge rating={viewing.rate(reading)}/>
    </p>
    <div class="neighbors" role="group" aria-label="Loudest neighbors">
      for heard in @loudest key heard.agent {
        share = (100.0 * F64(heard.power) / F64(reading.total())).round()
        <button class="plain" aria-pressed={heard == shown} on.click={@chosen_agent = heard.agent}>
          <span class="who">{viewing.name_of(heard.agent)}</span>
          <span class="bar"><i style.width="{share}%"></i></span>
          <span class="share">"{share}%"</span>
        </button>
      }
    </div>
    <SideView
      path={path}
      talker={viewing.name_of(shown.agent)}
      listener={viewing.name_of(reading.agent)}
    />
    <Sum path={path}/>
  } else {
    <p class="muted">"Nobody else is at work now, so callers hear no other voice."</p>
  }
}
