// The title, and the buttons that act on the whole plan.
import icons { Icon }
import uploads
import widgets/dialog
import widgets/menus
import ../state/document
import ../state/files
import ./help { Help }

pub view Masthead() {
  var is_helping = false

  <header>
    <span class="logo"><Icon name={icons.headset}/></span>
    <hgroup>
      <h1>"Call Floor Voice Spill"</h1>
      <p>"Whose voice do your callers hear? Move desks and screens, and find out."</p>
    </hgroup>
    <div class="buttons">
      <IconButton label="Undo" disabled={not document.can_undo} on.click={document.undo_step()}>
        <Icon name={icons.undo_2}/>
      </IconButton>
      <IconButton label="Redo" disabled={not document.can_redo} on.click={document.redo_step()}>
        <Icon name={icons.redo_2}/>
      </IconButton>
      <uploads.FileButton
        class="ghost"
        accept=".json"
        multiple={false}
        on.files={for file in value { files.open(file) }}
      >
        "Open"
      </uploads.FileButton>
      <PlanMenu/>
      <IconButton label="How it works" on.click={@is_helping = true}>
        <Icon name={icons.info}/>
      </IconButton>
    </div>
  </header>
  if @is_helping {
    <dialog.Dialog aria-label="How it works" on.close={@is_helping = false}>
      <Help on.close={@is_helping = false}/>
    </dialog.Dialog>
  }
  if files.asked is some(replacement) { <ReplaceDialog question={replacement.question}/> }
}

view ReplaceDialog(question: Str) {
  <dialog.AlertDialog aria-label={question} aria-describedby="loss" on.close={files.cancel()}>
    <h2>{question}</h2>
    <p id="loss">
      "This replaces your plan. Undo can bring it back, but only until the page is reloaded or closed."
    </p>
    <footer>
      <button on.click={files.cancel()}>"Cancel"</button>
      <button class="danger" on.click={files.agree()}>"Replace"</button>
      <button class="primary" on.click={files.agree(saves_first: true)}>
        "Save to a file and replace"
      </button>
    </footer>
  </dialog.AlertDialog>
}

view IconButton(label: Str, children: view(), ...button) {
  <button class="ghost icon" aria-label={label} data-tip={label} ...>children()</button>
}

view PlanMenu() {
  <menus.Menu class="ghost">
    view label() { "Plan" <Icon name={icons.chevron_down}/> }
    <menus.MenuItem on.click={files.download()}>"Save to a file"</menus.MenuItem>
    <menus.MenuItem on.click={Window.print()}>"Print"</menus.MenuItem>
    <menus.MenuItem on.click={files.start_empty()}>"Start an empty floor"</menus.MenuItem>
    <menus.MenuItem on.click={files.load_sample()}>"Load the sample floor"</menus.MenuItem>
  </menus.Menu>
}
