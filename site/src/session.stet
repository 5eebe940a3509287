// The ride that's under way, and the view of it.
import router
import ./paint/camera { Camera }
import ./rules/town { Sheet }
import ./bell_sound
import ./paint/revisions { Chime }
import ./paint/captions { Caption }
import ./paint/placement { Foremost, foremost_of }
import ./paint/views { view_of }
import ./paint/panels { Panels }
import ./rules/fugitive { Fugitive }
import ./rules/ride { Ride }
import ./rules/spot { Spot }
import ./rules/spread { truth }
import ./rules/vector { Vector }
import ./saves

// The sheet and the spot are in the address, so that a sight can be sent to a friend.
pub live sheet: Sheet = sheet_in_address() else 1
live spot: Spot? = spot_in_address()

pub var ride = ride_on_load()
pub var lie = Fugitive(@ride)
pub var shows_whole_sheet = false

// It's none until the first frame, which shows the start at once.
pub var camera: Camera? = none

// The way that the bicycle is drawn, which swings round a little after its road does.
pub var facing = @ride.heading()

// Where the bicycle started or came to rest, until it's ridden again.
var resting_at: Spot? = @ride.spot()

pub var chimes: List<Chime> = []
var magnification = 1.0

// What the last ring came to, or what the lie has just called out.
data Remark { text: Text, is_call: Bool = false }

var showing: Remark? = none
pub live remark = @showing?.text else ""
pub live is_lie_calling = @showing?.is_call == true

// Where the lie has called out from, for as long as the bicycle stays in earshot.
var heard_at: Int? = none

pub live rumor = @ride.town.spread.rumor
pub live here = @ride.here()
pub live marvels = @ride.town.plots.size - 1
pub live corrections = @ride.corrected_at.size
pub live is_all_corrected = @corrections == @marvels
pub live can_go_smaller = @here != truth
pub live would_be_heard = not @ride.marvels_in_earshot().is_empty()
pub live call = "The lie: {@rumor.call_at(@ride.town.version(@ride.lie.place).telling.stage)}"
pub live has_set_off = @ride.bicycle.mileage > 120.0

pub live foremost: Foremost? = if @shows_whole_sheet {
  none
} else {
  foremost_of(@ride, @magnification)
}

fn sheet_in_address() -> Sheet? { Sheet.of(try (try router.query("sheet")).to_int()) }
fn spot_in_address() -> Spot? { Spot.parse(try router.query("at")) }

fn ride_on_load() -> Ride { saves.load(@sheet, @spot) }

pub fn open(wanted: Sheet) {
  saves.forget(wanted)
  start(wanted, none)
  address: Href = "?sheet={wanted}"
  if wanted == @sheet { router.replace(address) } else { router.push(address) }
}

task follow_back_and_forward {
  restart on @sheet, @spot

  if router.arrival == :back_forward { start(@sheet, @spot) }
}

// A browser may freeze the page while another address is open in its tab, and show it again at
// Back. That address may have saved more corrections, which this ride's next ring would overwrite.
task follow_return_to_page {
  loop {
    await Window.wait_for(["pagehide"])
    await Window.wait_for(["pageshow"])
    start(@sheet, @spot)
  }
}

fn start(wanted: Sheet, at: Spot?) {
  @ride = saves.load(wanted, at)
  @facing = @ride.heading()
  @resting_at = @ride.spot()
  @lie = Fugitive(@ride)
  @camera = none
  @chimes = []
  @showing = none
  @heard_at = none
  @shows_whole_sheet = false
}

pub fn toggle_whole_sheet() { @shows_whole_sheet = not @shows_whole_sheet }

pub fn advance(seconds: F64, panels: Panels, captions: [Caption]) {
  @ride.advance(seconds)
  @lie.advance(@ride, seconds)

  // A bicycle that's about to set off looks as if it's at rest, until some time has passed.
  if seconds > 0.0 { keep_place() }
  listen_for_lie()
  @facing = @facing.toward(@ride.heading(), min(1.0, 14.0 * seconds))

  target = if @shows_whole_sheet {
    Camera.over(@ride.town, panels)
  } else {
    view_of(@ride, captions, panels, @magnification, is_lie_riding: @lie.is_riding())
  }

  @camera = @camera?.eased_toward(target, seconds) else target
}

// Puts the spot in the address when the bicycle comes to rest.
fn keep_place() {
  rest: Spot? = if @ride.is_at_rest() { @ride.spot() } else { none }
  if rest is some(at) and rest != @resting_at {
    router.replace("?sheet={@sheet}&at={at.written()}")
  }

  @resting_at = rest
}

pub fn skip_getaway() {
  if @lie.is_riding() { @lie = Fugitive(@ride) }
}

// It calls out once for each visit, and never interrupts a ring's remark.
fn listen_for_lie() {
  hideout = @ride.lie.place
  if not @ride.is_in_earshot(hideout) {
    @heard_at = none
  } else if @heard_at != hideout and @ride.is_stopped() and @showing is none {
    @heard_at = hideout
    show_remark(Remark { text: @call, is_call: true })
  }
}

pub fn head(heading: Vector) {
  @ride.steer(if heading.length() == 0.0 { :coast } else { :head(heading.direction()) })
}

pub fn ground_on_whole_sheet(pixel: Vector) -> Vector? {
  if @shows_whole_sheet { @camera?.ground_at(pixel) } else { none }
}

pub fn ride_to_pixel(pixel: Vector) {
  view = @camera else return
  ride_to(view.ground_at(pixel))
}

pub fn ride_to(ground: Vector) {
  @ride.go_to(ground)
  @shows_whole_sheet = false
}

pub fn follow_rumor() { @ride.follow_rumor() }

pub fn go_smaller() {
  source = @ride.town.version(@here).source
  @ride.visit(source)
}

// The lie is met close up, where a finished sheet's stamp can't hide it.
pub fn chase_lie() {
  hideout = @ride.lie.place
  @ride.visit(hideout)
  @shows_whole_sheet = false
}

pub fn magnify(factor: F64) {
  if @shows_whole_sheet {
    @shows_whole_sheet = factor <= 1.0
  } else {
    @magnification = (@magnification * factor).clamp(0.35, 2.0)
  }
}

pub fn ring() {
  bell_sound.play()
  now = @ride.seconds
  @chimes.retain(chime => now - chime.rung_at < 2.0)
  @chimes.push(Chime { position: @ride.position(), reach: @ride.bell_reach(), rung_at: now })
  hideout = @ride.lie.place
  corrected = @ride.ring_bell()
  @lie.hear_bell(@ride)
  is_saved = saves.keep(@ride)
  show_remark(Remark { text: remark_on(corrected, hideout, is_saved) })
}

fn remark_on(corrected: [Int], hideout: Int, is_saved: Bool) -> Text {
  titles = corrected.map(plot => @ride.town.version(plot).telling.title)
  warning = if is_saved { "" } else { " Not saved: a reload will lose this." }
  if not titles.is_empty() {
    return "Corrected: {titles.join(". ")}.{news_of_lie(hideout)}{warning}"
  }

  if not @ride.is_in_earshot(@here) { return "Nothing is near enough to hear." }
  if @here == truth { @ride.town.version(truth).telling.note } else { "Already corrected." }
}

// `hideout` is where the lie was before the ring.
fn news_of_lie(hideout: Int) -> Str {
  if @ride.lie.place == hideout { return "" }
  if @ride.lie.place == truth { " The lie has nowhere left to go." } else { " The lie got away." }
}

action show_remark(said: Remark) {
  restart if running

  // The end of this wait isn't the end of the ride.
  claim never uses Ride.new

  @showing = said
  await sleep(3s)
  @showing = none
}

// Once the last note has been read, the view draws back to show the finished sheet.
task admire_finished_sheet {
  run while @is_all_corrected

  // A finished sheet stays open for riding.
  claim never uses Ride.new

  await sleep(3.8s)
  @shows_whole_sheet = true
}
