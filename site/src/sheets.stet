// The dialog for choosing another town.
import widgets/dialog
import ./address
import ./rules/rumor { Rumor }
import ./rules/town { Sheet, next_sheet_with }
import ./session

pub view SheetChooser(on.close) {
  var number: Sheet? = address.sheet

  fn open(sheet: Sheet) {
    session.open(sheet)
    on.close()
  }

  <dialog.Dialog aria-label="Other rumors" on.close={on.close()}>
    <h2>"Other rumors"</h2>
    <p>"Each sheet is a different town. Opening one starts afresh, with every marvel standing."</p>
    <div class="stack">
      for rumor in Rumor.all {
        <button on.click={open(next_sheet_with(rumor, address.sheet))}>
          "It was {rumor.truth}"
        </button>
      }
    </div>
    <form on.submit={if @number is some(sheet) { open(sheet) }}>
      <label>"Sheet number" <input inputmode="numeric" value={edit @number}/></label>
      <footer>
        <button type="button" on.click={on.close()}>"Keep riding"</button>
        <button disabled={@number is none}>"Open that sheet"</button>
      </footer>
    </form>
  </dialog.Dialog>
}
