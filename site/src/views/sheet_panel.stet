// The buttons that take the roster to and from a spreadsheet.
import ../state/files
import ./sheet_dialog { SheetDialog }

pub view SheetPanel() {
  var is_importing = false

  <section class="panel">
    <h2>"Spreadsheet"</h2>
    <div class="row">
      <button on.click={@is_importing = true}>"Bring in a sheet"</button>
      <button on.click={files.download_roster()}>"Save as CSV"</button>
    </div>
  </section>
  if @is_importing { <SheetDialog on.close={@is_importing = false}/> }
}
