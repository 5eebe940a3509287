// Where each marvel's label and figure go on the screen, and the view that leaves room for them.
import ../art/area { Area }
import ../art/frame { Frame, to_paper }
import ../art/marvel { Dimension }
import ../rules/plot { Plot }
import ../rules/ride { Ride }
import ../rules/spread { truth }
import ../rules/vector { Vector }
import ./camera { Camera }
import ./cyclist { cyclist_area }
import ./liar { liar_area }
import ./panels { Panels }
import ./revisions { note_area }
import ./room { Room, elbow_room }

// What a marvel's words are attached to, and their sizes in pixels.
pub data Caption {
  plot: Plot,
  dimension: Dimension,
  highlight: Vector,
  newest: List<Area>,
  borrowed: Area?,
  label_width: F64,
  figure_width: F64,
  note_reach: F64,
}

// Words that have no area are left out.
pub data Placement { label: Area? = none, figure: Area? = none, note: Area? = none }

fn Placement.areas(self) -> List<Area> { [@label, @figure, @note].filter_map(area => area) }

// Takes the marvel's own coordinates to pixels.
pub fn Caption.frame(self, camera: Camera) -> Frame {
  Frame.at(to_paper(@plot.center), scale: @plot.radius / 100.0).within(camera.frame())
}

pub fn Caption.detail(self, camera: Camera) -> Vector { @frame(camera).locate(@highlight) }

fn Caption.detail_area(self, camera: Camera) -> Area { Area.around(@detail(camera), Vector(4, 4)) }

// The pixels that the label should leave uncovered, with the most important first.
fn Caption.sights(self, camera: Camera) -> List<Area> {
  frame = @frame(camera)
  @showpieces(camera) + @newest[1..].map(area => area.within(frame))
}

// The pixels of the piece that the label points to, and then of any detail that has been borrowed.
fn Caption.showpieces(self, camera: Camera) -> List<Area> {
  [some(@newest[0]), @borrowed].filter_map(area => area?.within(@frame(camera)))
}

fn Caption.middle_of_line(self, camera: Camera) -> Vector {
  @frame(camera).locate(@dimension.from.toward(@dimension.to, 0.5) + @dimension.offset)
}

// The figure goes on the outer side of its line.
fn Caption.usual_figure(self, camera: Camera) -> Area {
  outward = @frame(camera).stretch(@dimension.offset).direction()
  clearance = Vector(outward.x * (@figure_width / 2.0 + 8.0), outward.y * 14.0)
  Area.around(@middle_of_line(camera) + clearance, Vector(@figure_width / 2.0 + 3.0, 10.5))
}

// The label sits on a shelf that's above its detail, and runs away from the marvel's middle.
fn Caption.usual_label(self, camera: Camera) -> Area {
  side = 1.0.copysign(@highlight.x - 1.0)
  elbow = Vector(side * max(@highlight.x.abs() + 22.0, 50.0), max(@highlight.y + 22.0, 72.0))
  half = Vector(@label_width / 2.0 + 4.0, 9)
  Area.around(@frame(camera).locate(elbow) + Vector(side * half.x, -half.y), half)
}

// The same, but moved off its detail if it would cover that.
fn Caption.clear_label(self, camera: Camera) -> Area {
  label = @usual_label(camera)
  label.moved(label.grown(elbow_room).shift_off(@sights(camera)))
}

fn Caption.note_area(self, camera: Camera, is_brief: Bool) -> Area {
  note_area(camera, @plot.center, @note_reach, is_brief)
}

pub fn Caption.has_dimension(self, camera: Camera) -> Bool {
  not camera.is_far_off() or @plot.radius * camera.zoom >= 70.0
}

fn Caption.has_label(self, camera: Camera) -> Bool {
  not camera.is_far_off() and @plot.radius * camera.zoom >= 80.0
}

// The marvel whose words have to be shown.
pub data Subject { plot: Int, is_close_up: Bool }

// It's the one that the bicycle is beside. A rider who has zoomed out has to stop there first.
pub fn subject_of(ride: Ride, magnification: F64) -> Subject? {
  (plot, is_close_up) = (ride.here(), magnification > 0.9)
  is_shown = ride.is_in_earshot(plot) and (is_close_up or ride.is_stopped())
  if is_shown { Subject { plot, is_close_up } } else { none }
}

// From far off every note is brief, unless the view only drew back to make room for it.
pub fn has_brief_note(plot: Int, subject: Subject?, camera: Camera) -> Bool {
  camera.is_far_off() and subject != Subject { plot, is_close_up: true }
}

// Follows the bicycle. Where a guided ride stops, it also makes room for the marvel's words.
pub fn view_of(
  ride: Ride,
  captions: [Caption],
  panels: Panels,
  magnification: F64,
  is_lie_riding: Bool = false,
) -> Camera {
  if not ride.is_at_viewpoint() { return following(ride, panels, magnification) }
  (usual, company) = (following(ride, panels, 1), company_at(ride, ride.here(), is_lie_riding))
  roomy = roomy_view(usual, ride, company, captions, panels)
  zoomed = if roomy == usual {
    following(ride, panels, magnification)
  } else {
    roomy.magnified(magnification, ride.position())
  }

  // Zooming moves a note without shrinking it, which can take the place that the words had.
  if magnification == 1.0 or has_words(zoomed, ride, captions, panels, magnification) {
    return zoomed
  }

  roomy_view(zoomed, ride, company, captions, panels)
}

fn roomy_view(
  usual: Camera,
  ride: Ride,
  company: Company,
  captions: [Caption],
  panels: Panels,
) -> Camera {
  caption = captions[ride.here()]
  var roomy = caption.drawn_back(usual, ride, company, panels)

  // A note in the middle of a small window can leave too little on either side for the label.
  for side in Side.all {
    if caption.fits(roomy, ride, company, captions, panels) { break }
    roomy = caption.drawn_back(usual, ride, company, panels, label_side: side)
  }

  roomy
}

// Whether the view has left room for all that's essential at a stop, and for its words.
fn Caption.fits(
  self,
  camera: Camera,
  ride: Ride,
  company: Company,
  captions: [Caption],
  panels: Panels,
) -> Bool {
  left = room_at_stop(ride, panels)
  has_words(camera, ride, captions, panels, 1)
    and @essentials(camera, ride, company, none).all(area => left.is_clear(area))
}

fn has_words(
  camera: Camera,
  ride: Ride,
  captions: [Caption],
  panels: Panels,
  magnification: F64,
) -> Bool {
  (subject, left) = (subject_of(ride, magnification), room_at_stop(ride, panels))
  Placement { label, figure, .. } = place_words(ride, captions, subject, camera, left)[ride.here()]
  label is not none and figure is not none
}

fn room_at_stop(ride: Ride, panels: Panels) -> Room {
  panels.room_for_stop(ride.is_in_earshot(ride.lie.place))
}

fn following(ride: Ride, panels: Panels, magnification: F64) -> Camera {
  Camera.following(ride, panels.screen, magnification)
    .keeping_above(panels.footers, ride.position())
}

// A remark may lie over the bicycle or the dimension line, so that a ring seldom moves the view.
fn Caption.drawn_back(
  self,
  usual: Camera,
  ride: Ride,
  company: Company,
  panels: Panels,
  label_side: Side? = none,
) -> Camera {
  usual
    .making_room(panels.room_when_quiet(), camera => {
      line = Area.around(@middle_of_line(camera), Vector(4, 4))
      @essentials(camera, ride, company, label_side) + [cyclist_area(camera, ride), line]
    })
    .making_room(
      room_at_stop(ride, panels),
      camera => @essentials(camera, ride, company, label_side),
    )
}

fn Caption.essentials(
  self,
  camera: Camera,
  ride: Ride,
  company: Company,
  label_side: Side?,
) -> List<Area> {
  var areas: List<Area> = [@detail_area(camera)]
  match company {
    :note => areas.push(@note_area(camera, false))
    :lie(plot, lead) => {
      lie = liar_area(camera, ride.town, plot).moved(Vector(lead * camera.zoom, 0))
      areas += @showpieces(camera) + [lie, cyclist_area(camera, ride)]
    }
    :nothing => {}
  }

  if label_side is some(side) { areas.push(@label_by_note(camera, side)) }
  areas
}

// What else a stop's view has to show. The lie may be as much as `lead` east of where it waits.
type Company = note | lie(plot: Int, lead: F64) | nothing

// The note has its place kept for it before it's written, unless the lie needs the room.
fn company_at(ride: Ride, plot: Int, is_lie_riding: Bool) -> Company {
  if ride.lie.place == plot { return :lie(plot, 0) }
  if plot == truth { return :nothing }

  // The view waits to see it off round the ring road, and still has time to move for the note.
  rung_at = ride.corrected_at.get(plot) else return :note
  has_left = ride.lie.place == truth or ride.lie.lender_to(ride.lie.place) == plot
  is_leaving = is_lie_riding and has_left and ride.seconds - rung_at < 1.25
  if is_leaving { :lie(plot, 0.2 * ride.town.plots[plot].radius) } else { :note }
}

type Side = right | left

// It's to one side of the note in a wide window, and above it in a tall one.
fn Caption.label_by_note(self, camera: Camera, side: Side) -> Area {
  (note, size) = (@note_area(camera, false), Vector(@label_width + 16.0, 26))
  is_wide = camera.screen.x > camera.screen.y
  x = if side == :right { note.high.x } else { note.low.x - size.x }
  low = if is_wide { Vector(x, note.low.y) } else { note.low - Vector(0, size.y) }
  Area { low, high: low + size }
}

// The subject's words go first, and move to the nearest place that's clear. Any other marvel's stay
// in their usual place, and are left out if it isn't clear.
pub fn place_words(
  ride: Ride,
  captions: [Caption],
  subject: Subject?,
  camera: Camera,
  take room: Room,
) -> List<Placement> {
  // Words would flicker if they gave way to a passing bicycle.
  if ride.aim is :coast { room.taken.push(cyclist_area(camera, ride)) }

  // The lie only gives way to the words of a marvel that isn't its own.
  lie = liar_area(camera, ride.town, ride.lie.place)
  if ride.lie.place == subject?.plot { room.taken.push(lie) }

  var placements = List.filled(captions.size, Placement {})
  if subject?.plot is some(plot) {
    note = captions[plot].note_area(camera, has_brief_note(plot, subject, camera))
    written: Area? = if ride.corrected_at.has(plot) { note } else { none }
    placements[plot] = captions[plot].place_first(camera, edit room, written, lie)
  }

  // At the lie's stop, no other marvel's words cover the details that it has to show.
  var sights: List<Area> = [lie]
  if ride.lie.place == subject?.plot { sights += captions[ride.lie.place].showpieces(camera) }
  room.taken.extend(sights)

  // Another marvel's note may run off the screen, but it mustn't cover those or the subject's
  // words.
  first = placements.flat_map(placement => placement.areas()) + sights
  for plot, _ in ride.corrected_at {
    note = captions[plot].note_area(camera, camera.is_far_off())
    if plot == subject?.plot or first.any(area => area.overlaps(note)) { continue }
    placements[plot].note = note
    room.taken.push(note)
  }

  for plot, caption in captions {
    if plot == subject?.plot { continue }
    if caption.has_dimension(camera) {
      placements[plot].figure = room.reserve(caption.usual_figure(camera))
    }

    if caption.has_label(camera) and room.border.overlaps(caption.detail_area(camera)) {
      placements[plot].label = room.reserve(caption.clear_label(camera))
    }
  }

  leave_out_stray_figures(edit placements, ride.here())
  placements
}

// Another marvel's figure would read as this one's size, if it were right by this one's label.
fn leave_out_stray_figures(edit placements: List<Placement>, plot: Int) {
  surroundings = placements[plot].label?.grown(20) else return
  for other, edit placed in placements {
    if other != plot and placed.figure is some(area) and area.overlaps(surroundings) {
      placed.figure = none
    }
  }
}

fn Caption.place_first(self, camera: Camera, edit room: Room, note: Area?, lie: Area) -> Placement {
  if note is some(area) { room.taken.push(area) }
  room.taken.push(@detail_area(camera).grown(6))
  shown: List<Area> = if @borrowed is none { [] } else { @showpieces(camera).reversed() }
  label = room.reserve_near(@usual_label(camera), @sights(camera) + [lie])
  Placement { note, label, figure: room.reserve_near(@usual_figure(camera), shown + [lie]) }
}
