// The buttons above the plan.
import icons { Icon }
import ../state/document
import ../state/editing
import ../state/keys

pub view Toolbar() {
  live spare = document.plan.floor.spare_screens()

  <div class="toolbar" on.keydown={keys.press_on_plan(event)}>
    <button class="small" aria-label="Add a desk" on.click={editing.add_desk()}>
      <Icon name={icons.plus}/>"Desk"
    </button>
    <button class="small" aria-label="Add a partition" on.click={editing.add_partition()}>
      <Icon name={icons.plus}/>"Partition"
    </button>
    <button
      class="small"
      aria-label="Add a screen"
      disabled={@spare == 0}
      on.click={editing.add_screen()}
    >
      <Icon name={icons.plus}/>"Screen" <span id="spare" class="muted">"{@spare} spare"</span>
    </button>
    <p class="muted wide-only">"Drag a desk to move it, or a head to reseat. Click for details."</p>
  </div>
}
