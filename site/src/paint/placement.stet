// Where each marvel's label, figure and note go on the screen, once the view has been chosen.
import ../art/area { Area }
import ../rules/ride { Ride }
import ./camera { Camera }
import ./captions { Caption }
import ./cyclist { cyclist_area }
import ./liar { liar_area }
import ./room { Room }

// At this magnification or less, the rider has zoomed out. One press of the key is enough.
const zoomed_out = 0.9

// A figure that's within this many pixels of another marvel's label would read as that one's size.
const stray_figure_gap = 20.0

// Words that have no area are left out.
pub data Placement { label: Area? = none, figure: Area? = none, note: Area? = none }

pub fn Placement.areas(self) -> List<Area> { [@label, @figure, @note].filter_map(area => area) }

// The marvel whose words have to be shown, and so are placed first.
pub data Foremost { plot: Int, is_close_up: Bool }

// It's the one that the bicycle is beside. A rider who has zoomed out has to stop there first.
pub fn foremost_of(ride: Ride, magnification: F64) -> Foremost? {
  (plot, is_close_up) = (ride.here(), magnification > zoomed_out)
  is_shown = ride.is_in_earshot(plot) and (is_close_up or ride.is_stopped())
  if is_shown { Foremost { plot, is_close_up } } else { none }
}

// From far off every note is brief, unless the view only drew back to make room for it.
pub fn has_brief_note(plot: Int, foremost: Foremost?, camera: Camera) -> Bool {
  camera.is_far_off() and foremost != Foremost { plot, is_close_up: true }
}

// Returns a placement for each plot.
pub fn place_words(
  ride: Ride,
  captions: [Caption],
  foremost: Foremost?,
  camera: Camera,
  take room: Room,
) -> List<Placement> {
  // Words would flicker if they gave way to a passing bicycle.
  if ride.aim is :coast { room.taken.push(cyclist_area(camera, ride)) }

  placements = List.filled(captions.size, Placement {})
  var draft = Draft { ride, captions, foremost, camera, room, placements }
  sights = draft.place_foremost()
  draft.place_other_notes(sights)
  draft.place_other_labels_and_figures()
  take draft.placements
}

// The words that have been placed so far, and the room that they've left.
type Draft {
  ride: read Ride,
  captions: [Caption],
  foremost: Foremost?,
  camera: Camera,
  room: Room,
  placements: List<Placement>,
}

// Its label and its figure move to the nearest place that's clear. Returns what the other marvels'
// words mustn't cover besides: the lie, and the details that it has to show if this is its stop.
fn Draft.place_foremost(edit self) -> List<Area> {
  lie = liar_area(@camera, @ride.town, @ride.lie.place)
  var sights: List<Area> = [lie]
  plot = @foremost?.plot else return sights
  caption = @captions[plot]

  // The lie only gives way to the words of a marvel that isn't its own.
  if plot == @ride.lie.place {
    @room.taken.push(lie)
    sights += caption.showpieces(@camera)
  }

  if @ride.corrected_at.has(plot) { @write_note(plot, @note_area(plot)) }
  @room.taken.push(caption.detail_area(@camera).grown(6))
  shown: List<Area> = if caption.borrowed is none {
    []
  } else {
    caption.showpieces(@camera).reversed()
  }

  @placements[plot].label =
    @room.reserve_near(caption.usual_label(@camera), caption.sights(@camera) + [lie])
  @placements[plot].figure = @room.reserve_near(caption.usual_figure(@camera), shown + [lie])
  sights
}

// These may run off the screen, but mustn't cover the sights or the foremost marvel's words.
fn Draft.place_other_notes(edit self, sights: [Area]) {
  @room.taken.extend(sights)
  kept_clear = @placements.flat_map(placement => placement.areas()) + sights
  for plot, _ in @ride.corrected_at {
    if plot == @foremost?.plot { continue }
    note = @note_area(plot)
    if not kept_clear.any(area => area.overlaps(note)) { @write_note(plot, note) }
  }
}

fn Draft.note_area(self, plot: Int) -> Area {
  @captions[plot].note_area(@camera, has_brief_note(plot, @foremost, @camera))
}

fn Draft.write_note(edit self, plot: Int, note: Area) {
  @placements[plot].note = note
  @room.taken.push(note)
}

// These stay in their usual places, and are left out if those aren't clear. A figure's place is
// only held at first, since it can't be known to be stray until the nearest label has been placed.
fn Draft.place_other_labels_and_figures(edit self) {
  var held = List<(Int, Area)>()
  for plot, caption in @captions {
    if plot == @foremost?.plot { continue }
    if caption.has_dimension(@camera)
        and @room.reserve(caption.usual_figure(@camera)) is some(figure) {
      held.push((plot, figure))
    }

    if caption.has_label(@camera) and @room.border.overlaps(caption.detail_area(@camera)) {
      @placements[plot].label = @room.reserve(caption.clear_label(@camera))
    }
  }

  nearest = @ride.here()
  by_label = @placements[nearest].label?.grown(stray_figure_gap)
  for (plot, figure) in held {
    is_stray = plot != nearest and by_label is some(area) and figure.overlaps(area)
    if not is_stray { @placements[plot].figure = figure }
  }
}
