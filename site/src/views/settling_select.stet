// A menu for a choice that can move other people. A closed <select> sends a change for each option
// that the keys pass, so this holds those back until Enter is pressed or the menu is left. It isn't
// a menus.Select, in which Tab closes the list without picking.
import ../state/keys

pub view SettlingSelect(chosen: Str, on.settle: Text, children: view(), ...select) {
  // Whether a key is down that may step to another option.
  var is_stepping = false
  var reached: Text? = none

  fn settle() {
    if @reached.take() is some(choice) and choice != chosen { on.settle(choice) }
  }

  fn press(event: KeyEvent) {
    // An open list takes the keys for itself, and sends just the final choice.
    opens_list = event.key is " " | "Enter" | "F4" or (event.alt and event.key.starts_with("Arrow"))
    @is_stepping = not opens_list
    ends_choice = event.key is "Enter" | "Escape" or keys.is_undo_or_redo(event)
    if @reached is none or not ends_choice { return }

    // The key is used up here, or it would also open the list or undo an earlier change.
    keys.use_up(event)
    if event.key == "Enter" { settle() } else { @reached = none }
  }

  <select
    value={@reached else chosen}
    on.keydown={press(event)}
    on.keyup={@is_stepping = false}
    on.pointerdown={@is_stepping = false}
    on.change={
      @reached = value
      if not @is_stepping { settle() }
    }
    on.blur={
      @is_stepping = false
      settle()
    }
    ...
  >
    children()
  </select>
}
