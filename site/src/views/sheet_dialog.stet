// Takes a roster as pasted cells, and shows what it would do before it's applied.
import uploads
import extra/code_view
import widgets/dialog
import ../rules/cells
import ../rules/merging { Missing }
import ../state/importing
import ./sheet_verdict { SheetVerdict }

pub view SheetDialog(on.close) {
  var text = ""
  var missing = Missing.stay
  var warning = ""

  task pass_on {
    restart on @text, @missing

    importing.look_at(@text, @missing)
  }

  // The warnings come first, so a new one would be missed in a preview that's scrolled down.
  task show_warnings {
    restart on importing.latest?.warnings

    for box in ["verdict", "sheet-body"] { Window.scroll(box, 0, 0) }
  }

  // The file's text takes the place of what was pasted, so that it can be corrected in the same
  // way.
  action open(file: File) {
    restart if running

    bytes = await Files.read_bytes(file) else return warn_of_unreadable()
    found = cells.text_of(bytes) else return warn_of_unreadable()
    if found.is_blank() {
      @warning = "That file is empty."
      return
    }

    @text = found
    @warning = if bytes.utf8() is none {
      "That file isn't UTF-8, so check letters such as ñ."
    } else {
      ""
    }
  }

  fn warn_of_unreadable() {
    @warning = "That file can't be read. Save the sheet as “CSV UTF-8”, or paste its cells."
  }

  fn close() {
    importing.forget()
    on.close()
  }

  // A stray click outside an AlertDialog doesn't close it, which would lose the text.
  <dialog.AlertDialog class="sheet-dialog" aria-label="Bring in a sheet" on.close={close()}>
    <header>
      <h2>"Bring in a sheet"</h2>
      <uploads.FileButton
        accept=".csv,.tsv,.txt"
        multiple={false}
        on.files={for file in value { open(file) }}
      >
        "Open a CSV file"
      </uploads.FileButton>
    </header>
    <div id="sheet-body" class="body">
      <div class="source">
        <p class="muted">
          "Paste cells with their headings: Name and Shift, and Voice and Desk if you like."
        </p>
        if @warning != "" { <p class="alert warning" role="alert">{@warning}</p> }
        // Escape lets Tab leave the field, so here it mustn't close the dialog too.
        <div class="cells" on.input={@warning = ""} on.keydown.escape={event.prevent_default()}>
          <code_view.CodeField aria-label="Cells" indent="\t" autofocus value={edit @text}/>
        </div>
        <small class="muted wide-only">"Tab types a tab. Escape and then Tab moves on."</small>
        <label>
          "Agents missing from the sheet"
          <select value={edit @missing}>
            for choice in Missing.all { <option value={choice.name}>{choice.label}</option> }
          </select>
        </label>
      </div>
      <section
        id="verdict"
        tabindex="0"
        aria-label="Preview"
        class.stale={not importing.is_current}
      >
        if importing.latest is some(preview) {
          <SheetVerdict preview={preview}/>
        } else if @text.is_blank() {
          <p class="muted">"What would change is shown here. Nothing does until you apply it."</p>
        } else {
          <p class="muted">"Working it out…"</p>
        }
      </section>
    </div>
    <footer>
      <button on.click={close()}>"Cancel"</button>
      <button
        class="primary"
        disabled={not importing.can_apply}
        on.click={if importing.apply() { close() }}
      >
        "Apply"
      </button>
    </footer>
  </dialog.AlertDialog>
}
