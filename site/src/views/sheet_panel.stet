// The buttons that take the roster to and from a spreadsheet.
import ../state/files

pub view SheetPanel() {
  <section class="panel">
    <h2>"Spreadsheet"</h2>
    <div class="row">
      <button on.click={files.download_roster()}>"Save as CSV"</button>
    </div>
  </section>
}
