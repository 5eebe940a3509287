// The box in the corner of the drawing, which says what the bicycle is beside.
import ./rules/measure { measurement, scale }
import ./rules/spread { truth }
import ./session
import ./viewfinder

pub view TitleBlock() {
  live version = session.outing.ride.town.version(session.here)
  live is_corrected = session.outing.ride.corrected_at.has(session.here)
  live actual = session.outing.ride.town.version(truth).centimeters

  <section
    class="title-block panel"
    class.is-brief={viewfinder.shows_whole_sheet}
    aria-label="Where you are"
  >
    <div class="subject" aria-live="polite">
      <h2>
        if @is_corrected { <del>{@version.telling.title}</del> } else { {@version.telling.title} }
      </h2>
      if @is_corrected {
        <p class="note">{@version.telling.note}</p>
      } else {
        <p>
          <q>{@version.telling.hearsay}</q>" "
          <span class="teller">"— {@version.telling.teller}"</span>
        </p>
      }
    </div>
    <dl>
      <div><dt>"As told"</dt><dd>{measurement(@version.centimeters)}</dd></div>
      <div><dt>"Actual"</dt><dd>{measurement(@actual)}</dd></div>
      <div><dt>"Scale"</dt><dd>"{scale(@version.centimeters, @actual).with_commas()} : 1"</dd></div>
      <div><dt>"Corrected"</dt><dd>"{session.corrections} of {session.marvels}"</dd></div>
    </dl>
  </section>
}
