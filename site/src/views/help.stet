import widgets/shortcuts
import ../state/keys

pub view Help(on.close) {
  <h2 tabindex="-1" autofocus>"How it works"</h2>
  <p>
    "The number on each head is the level, in decibels, of everyone else's voices at that headset when they all talk at once."
  </p>
  <ul>
    <li><b>"Voice. "</b>"A normal one is 60 dB a meter ahead. Soft is 54, and loud is 66."</li>
    <li><b>"Direction. "</b>"It's 3.5 dB less to the side, and 7 dB less behind."</li>
    <li><b>"Distance. "</b>"It loses 6 dB each time the distance doubles."</li>
    <li>
      <b>"Partitions. "</b>
      "Going over those that are higher than a mouth, at 120 cm, costs 5 to 15 dB. The longer the detour, the more it loses."
    </li>
  </ul>
  <p>
    "It leaves out echoes, sound that bends round the end of a screen, and a headset's own noise canceling. So use it to compare layouts, and not in place of a sound meter."
  </p>
  <h3>"Keys"</h3>
  <p>"Tab goes from one piece of furniture to the next, and Enter goes to its details."</p>
  <p>"In the roster's Desk and Shift menus, Enter or Tab settles a choice, and Escape drops it."</p>
  <shortcuts.Sheet commands={keys.anywhere + keys.on_plan}/>
  <footer><button class="primary" on.click={on.close()}>"Close"</button></footer>
}
