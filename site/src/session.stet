// The ride that's under way: when it starts, and what the rider can do with it.
import router
import ./address
import ./bell_sound
import ./outing { Outing }
import ./paint/captions { Caption }
import ./paint/panels { Panels }
import ./remarks
import ./rules/ride { Ride }
import ./rules/spot { Spot }
import ./rules/spread { truth }
import ./rules/town { Sheet }
import ./rules/vector { Vector }
import ./saves
import ./viewfinder

pub var outing = Outing(ride_on_load())

pub live rumor = @outing.ride.town.spread.rumor
pub live here = @outing.ride.here()
pub live marvels = @outing.ride.town.plots.size - 1
pub live corrections = @outing.ride.corrected_at.size
pub live is_all_corrected = @corrections == @marvels
pub live can_go_smaller = @here != truth
pub live would_be_heard = not @outing.ride.marvels_in_earshot().is_empty()
pub live call = remarks.call_in(@outing.ride)
pub live has_set_off = @outing.ride.bicycle.mileage > 120.0

fn ride_on_load() -> Ride { saves.load(address.sheet, address.spot) }

fn start(sheet: Sheet, spot: Spot?) {
  @outing = Outing(saves.load(sheet, spot))
  viewfinder.start_afresh()
  remarks.start_afresh()
}

pub fn open(sheet: Sheet) {
  saves.forget(sheet)
  start(sheet, none)
  address.write_sheet(sheet)
}

task follow_back_and_forward {
  restart on address.sheet, address.spot

  if router.arrival == :back_forward { start(address.sheet, address.spot) }
}

// A browser may freeze the page while another address is open in its tab, and show it again at
// Back. That address may have saved more corrections, which this ride's next ring would overwrite.
task follow_return_to_page {
  loop {
    await Window.wait_for(["pagehide"])
    await Window.wait_for(["pageshow"])
    start(address.sheet, address.spot)
  }
}

pub fn advance(seconds: F64, panels: Panels, captions: [Caption]) {
  @outing.advance(seconds)

  // A bicycle that's about to set off looks as if it's at rest, until some time has passed.
  if seconds > 0.0 { keep_place() }
  remarks.listen_for_lie(@outing.ride)
  viewfinder.follow(@outing, seconds, panels, captions)
}

fn keep_place() {
  if @outing.note_rest() is some(spot) { address.write_spot(spot) }
}

pub fn skip_getaway() { @outing.skip_getaway() }

pub fn head(heading: Vector) {
  @outing.ride.steer(if heading.length() == 0.0 { :coast } else { :head(heading.direction()) })
}

pub fn ride_to_pixel(pixel: Vector) {
  if viewfinder.camera is some(camera) { ride_to(camera.ground_at(pixel)) }
}

pub fn ride_to(ground: Vector) {
  @outing.ride.go_to(ground)
  viewfinder.close_whole_sheet()
}

pub fn follow_rumor() { @outing.ride.follow_rumor() }

pub fn go_smaller() {
  source = @outing.ride.town.version(@here).source
  @outing.ride.visit(source)
}

// The lie is met close up, where a finished sheet's stamp can't hide it.
pub fn chase_lie() {
  hideout = @outing.ride.lie.place
  @outing.ride.visit(hideout)
  viewfinder.close_whole_sheet()
}

pub fn ring() {
  bell_sound.play()
  hideout = @outing.ride.lie.place
  corrected = @outing.ring()
  is_saved = saves.keep(@outing.ride)
  remarks.report_ring(@outing.ride, corrected, hideout, is_saved)
}

// Once the last note has been read, the view draws back to show the finished sheet.
task admire_finished_sheet {
  run while @is_all_corrected

  // A finished sheet stays open for riding.
  claim never uses Ride.new

  await sleep(3.8s)
  viewfinder.open_whole_sheet()
}
