// Who has moved, when they're too many for a toast, which is plain text and would lie over a
// dialog's buttons.
import icons { Icon }
import ../state/notices

pub view MovedNotice(moves: [Text]) {
  <section id="moved" class="panel" aria-labelledby="moved-title">
    <header>
      <h2 id="moved-title">"Sent {moves.size} agents to new desks"</h2>
      <button class="ghost icon small" aria-label="Close the list" on.click={notices.close_list()}>
        <Icon name={icons.x}/>
      </button>
    </header>
    // It takes the focus, since Tab would have to cross the whole roster to get here.
    <ul tabindex="0" autofocus aria-labelledby="moved-title">
      for i, move in moves key i { <li>{move}</li> }
    </ul>
  </section>
}
