// The schedule of revisions, and the stamp that a fully corrected sheet earns.
import fields
import extra/data_table
import widgets/dialog
import ./address
import ./rules/measure { measurement }
import ./rules/ride { Ride }
import ./rules/spread { truth }
import ./session

pub data Row { number: Int, was: Text, as_told: Text, note: Text }
pub Row is fields.Fields

fn rows_of(ride: Ride) -> List<Row> {
  ride.revisions().map(revision => {
    version = ride.town.version(revision.plot)
    Row {
      number: revision.number,
      was: version.telling.title,
      as_told: measurement(version.centimeters),
      note: revision.note,
    }
  })
}

fn whereabouts(ride: Ride) -> Text {
  if ride.lie.place == truth { return "The lie is at the bakery." }
  "The lie is at: {ride.town.version(ride.lie.place).telling.title}."
}

view Record(ride: Ride) {
  <p class="record">
    <span>{whereabouts(ride)}</span>" "
    if ride.lie.lender_to(ride.lie.place) is some(lender) {
      <span>"Borrowed from: {ride.town.version(lender).telling.title}."</span>" "
    }
    <span>"Escapes: {ride.lie.escapes.size}."</span>
  </p>
}

pub view Schedule(on.close) {
  live columns = [
    data_table.column("number", "No.", sortable: false),
    data_table.column("was", "Was", sortable: false),
    data_table.column("as_told", "As told", sortable: false, numeric: true),
    data_table.column("note", "Now", sortable: false, cell_class: "revised"),
  ]
  live table = data_table.table(rows_of(session.outing.ride), row => "{row.number}", @columns)

  <dialog.Dialog class="schedule" aria-label="Schedule of revisions" on.close={on.close()}>
    <h2>"Schedule of revisions, sheet {address.sheet}"</h2>
    <Record ride={session.outing.ride}/>
    <data_table.Table
      table={@table}
      label="Revisions"
      style.max-height="60vh"
      empty="Nothing has been corrected. Ring beside a marvel, if you have the heart."
    />
    <footer><button autofocus on.click={on.close()}>"Keep riding"</button></footer>
  </dialog.Dialog>
}

pub view Stamp(on.next) {
  live escapes = session.outing.ride.lie.escapes.size

  <aside class="stamp" role="alert">
    <strong>"As built"</strong>
    <p class="note">"It was {session.rumor.truth}. Everyone is a little disappointed."</p>
    <p class="note">
      if @escapes == 0 { "The lie never got away." } else { "Escapes: {@escapes}." }
    </p>
    <button on.click={on.next()}>"Hear another rumor"</button>
  </aside>
}
