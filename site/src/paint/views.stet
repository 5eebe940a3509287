// The close view. It follows the bicycle, and at a stop it draws back until there's room to read.
import ../art/area { Area }
import ../rules/ride { Ride }
import ../rules/spread { truth }
import ../rules/vector { Vector }
import ./camera { Camera }
import ./captions { Caption }
import ./cyclist { cyclist_area }
import ./liar { liar_area }
import ./panels { Panels }
import ./placement { Placement, foremost_of, place_words }
import ./room { Room }

// After a ring, the view waits to see the lie off, and still has time to move for the note.
const send_off_seconds = 1.25

// Meanwhile it allows for the lie to ride this far east, as a share of the plot's radius.
const send_off_reach = 0.2

pub fn view_of(
  ride: Ride,
  captions: [Caption],
  panels: Panels,
  magnification: F64,
  is_lie_riding: Bool = false,
) -> Camera {
  if not ride.is_at_viewpoint() { return following(ride, panels, magnification) }
  stop = Stop(ride, captions, panels, is_lie_riding)
  usual = following(ride, panels, 1)
  roomy = stop.roomy_view(usual)
  zoomed = if roomy == usual {
    following(ride, panels, magnification)
  } else {
    roomy.magnified(magnification, ride.position())
  }

  // Zooming moves a note without shrinking it, which can take the place that the words had.
  if magnification == 1.0 or stop.has_words(zoomed, magnification) { return zoomed }
  stop.roomy_view(zoomed)
}

fn following(ride: Ride, panels: Panels, magnification: F64) -> Camera {
  Camera.following(ride, panels.screen, magnification)
    .keeping_above(panels.footers, ride.position())
}

// Where a guided ride has stopped, with all that its view has to allow for.
type Stop {
  ride: read Ride,
  captions: [Caption],
  plot: Int,
  company: Company,
  room: Room,
  quiet_room: Room,  // The same, with nothing kept for a remark or the call.
}

fn Stop.new(ride: Ride, captions: [Caption], panels: Panels, is_lie_riding: Bool) -> Stop {
  plot = ride.here()
  Stop {
    ride,
    captions,
    plot,
    company: company_at(ride, plot, is_lie_riding),
    room: panels.room_for_stop(ride.is_in_earshot(ride.lie.place)),
    quiet_room: panels.room_when_quiet(),
  }
}

// What else a stop's view has to show. The lie may be as much as `lead` east of where it waits.
type Company = note | lie(lead: F64) | nothing

// The note has its place kept for it before it's written, unless the lie needs the room.
fn company_at(ride: Ride, plot: Int, is_lie_riding: Bool) -> Company {
  if ride.lie.place == plot { return :lie(0) }
  if plot == truth { return :nothing }

  rung_at = ride.corrected_at.get(plot) else return :note
  has_left = ride.lie.place == truth or ride.lie.lender_to(ride.lie.place) == plot
  is_leaving = is_lie_riding and has_left and ride.seconds - rung_at < send_off_seconds
  if is_leaving { :lie(send_off_reach * ride.town.plots[plot].radius) } else { :note }
}

fn Stop.caption(self) -> read Caption { @captions[@plot] }

// A note in the middle of a small window can leave too little on either side for the label. So if
// drawing back isn't enough, this keeps a place for the label on one side, and then on the other.
fn Stop.roomy_view(self, usual: Camera) -> Camera {
  var roomy = @drawn_back(usual, none)
  for side in Side.all {
    if @fits(roomy) { break }
    roomy = @drawn_back(usual, side)
  }

  roomy
}

// A remark may lie over the bicycle or the dimension line, so that a ring seldom moves the view.
fn Stop.drawn_back(self, usual: Camera, label_side: Side?) -> Camera {
  usual
    .making_room(@quiet_room, camera => {
      line = Area.around(@caption().middle_of_line(camera), Vector(4, 4))
      @essentials(camera, label_side) + [cyclist_area(camera, @ride), line]
    })
    .making_room(@room, camera => @essentials(camera, label_side))
}

fn Stop.fits(self, camera: Camera) -> Bool {
  @has_words(camera, 1) and @essentials(camera, none).all(area => @room.is_clear(area))
}

fn Stop.has_words(self, camera: Camera, magnification: F64) -> Bool {
  foremost = foremost_of(@ride, magnification)
  Placement { label, figure, .. } = place_words(@ride, @captions, foremost, camera, @room)[@plot]
  label is not none and figure is not none
}

// The pixels that nothing may cover, not even a remark.
fn Stop.essentials(self, camera: Camera, label_side: Side?) -> List<Area> {
  caption = @caption()
  var areas: List<Area> = [caption.detail_area(camera)]
  match @company {
    :note => areas.push(caption.note_area(camera, false))
    :lie(lead) => {
      lie = liar_area(camera, @ride.town, @plot).moved(Vector(lead * camera.zoom, 0))
      areas += caption.showpieces(camera) + [lie, cyclist_area(camera, @ride)]
    }
    :nothing => {}
  }

  if label_side is some(side) { areas.push(label_by_note(caption, camera, side)) }
  areas
}

type Side = right | left

// It's to one side of the note in a wide window, and above it in a tall one.
fn label_by_note(caption: Caption, camera: Camera, side: Side) -> Area {
  (note, size) = (caption.note_area(camera, false), Vector(caption.label_width + 16.0, 26))
  is_wide = camera.screen.x > camera.screen.y
  x = if side == :right { note.high.x } else { note.low.x - size.x }
  low = if is_wide { Vector(x, note.low.y) } else { note.low - Vector(0, size.y) }
  Area { low, high: low + size }
}
