// Who would move from which desk to which, as a suggestion and a sheet's preview both show it.
// These are plain lists, since a data_table's cards would make 200 rows very long on a phone.
import ../rules/changes { Move }
import ../rules/roster { Roster }

pub view MoveList(moves: [Move], roster: Roster) {
  <ChangeList topic="moves" title={moves.size.with_noun("agent moves", "agents move")}>
    for move in moves {
      <ChangeItem name={roster.agents[move.agent].name} change="desk {move.from} → {move.to}"/>
    }
  </ChangeList>
}

pub view ChangeList(topic: Str, title: Str, children: view()) {
  <section class="changes" data-topic={topic}>
    <h3>{title}</h3>
    <ul>children()</ul>
  </section>
}

pub view ChangeItem(name: Str, change: Str) {
  <li><b><bdi>{name}</bdi></b>" "<span>{change}</span></li>
}
