// The line above the bell, which says what a ring came to, or what the lie has called out.
import ./rules/ride { Ride }
import ./rules/spread { truth }

data Remark { text: Text, is_call: Bool = false }

data Hearing {
  remark: Remark? = none,
  // Where the lie has called out from, for as long as the bicycle stays in earshot.
  called_from: Int? = none,
}

var hearing = Hearing {}

pub live text = @hearing.remark?.text else ""
pub live is_lie_calling = @hearing.remark?.is_call == true

pub fn start_afresh() { @hearing = Hearing {} }

pub fn call_in(ride: Ride) -> Text {
  "The lie: {ride.town.spread.rumor.call_at(ride.town.version(ride.lie.place).telling.stage)}"
}

// It calls out once for each visit, and never interrupts a ring's remark.
pub fn listen_for_lie(ride: Ride) {
  hideout = ride.lie.place
  if not ride.is_in_earshot(hideout) {
    @hearing.called_from = none
  } else if @hearing.called_from != hideout and ride.is_stopped() and @hearing.remark is none {
    @hearing.called_from = hideout
    show(Remark { text: call_in(ride), is_call: true })
  }
}

// `hideout` is where the lie was before the ring.
pub fn report_ring(ride: Ride, corrected: [Int], hideout: Int, is_saved: Bool) {
  if corrected.is_empty() {
    show(Remark { text: why_nothing_changed(ride) })
    return
  }

  titles = corrected.map(plot => ride.town.version(plot).telling.title)
  warning = if is_saved { "" } else { " Not saved: a reload will lose this." }
  show(Remark { text: "Corrected: {titles.join(". ")}.{news_of_lie(ride, hideout)}{warning}" })
}

fn why_nothing_changed(ride: Ride) -> Text {
  here = ride.here()
  if not ride.is_in_earshot(here) { return "Nothing is near enough to hear." }
  if here == truth { ride.town.version(truth).telling.note } else { "Already corrected." }
}

fn news_of_lie(ride: Ride, hideout: Int) -> Str {
  if ride.lie.place == hideout { return "" }
  if ride.lie.place == truth { " The lie has nowhere left to go." } else { " The lie got away." }
}

action show(remark: Remark) {
  restart if running

  // The end of this wait isn't the end of the ride.
  claim never uses Ride.new

  @hearing.remark = remark
  await sleep(3s)
  @hearing.remark = none
}
