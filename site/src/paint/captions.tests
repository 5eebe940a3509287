// These choose the view and place the words on all 999 sheets, among panels that were measured on
// the page.
import test_tabs { css, wait }
import ../art/measuring { lenders_to }
import ../helpers {
  all_but, caption_of, captions_of, open_saved, open_town, panels_in, remark, ride_by, warning,
  windows,
}
import ../rules/ride { Ride }
import ../rules/riding { arrive_at, arrive_at_lie, longest_frame, ride_beside }
import ../rules/spread { truth }
import ../rules/town { last_sheet }
import ./cyclist { cyclist_area }
import ./liar { liar_area }
import ./panels { Panels }
import ./placement { Placement, foremost_of, place_words }
import ./room { Room }
import ./views { view_of }

// Each window is measured with the longest heading and call, with and without a warning that
// follows the longest news of the lie. A device that has no narrow face wraps more, so the smallest
// have a copy whose panels are a line or two taller.
fn tight_layouts() -> List<Panels> {
  tab = open_saved(3, all_but([1]))
  tab.set_storage_full(true)
  ride_by(tab, "Follow the rumor")
  var layouts = List<Panels>()
  for has_warning in [false, true] {
    if has_warning { tab.click("Ring") }
    for (width, height) in windows {
      tab.resize(width, height)
      layouts.push(panels_in(tab))
      if min(width, height) == 320 { layouts.push(wrapped(panels_in(tab), has_warning)) }
    }
  }

  layouts
}

// A marvel that has been corrected has no hearsay, so its title block grows less.
fn wrapped(take panels: Panels, has_warning: Bool) -> Panels {
  panels.footers[1].low.y -= if has_warning { 22.0 } else { 38.0 }
  panels.header.high.y = 59.0
  if edit panels.remark is some(area) { area.low.y -= 22.0 }
  panels
}

fn during_call(panels: Panels) -> Panels {
  Panels { ..panels, remark: panels.call_space, is_calling: true }
}

// The test lists what's in the way for itself, so that it would notice if the page left one out.
fn room_left_by(panels: Panels) -> Room {
  others = [some(panels.header), panels.tools, panels.remark, panels.inset].filter_map(area => area)
  Room { border: panels.border, taken: panels.footers + others }
}

// The page's view at a stop, and the places that it gives to the words.
fn laid_out(
  ride: Ride,
  captions: [Caption],
  panels: Panels,
  zoom: F64,
) -> (Camera, List<Placement>) {
  camera = view_of(ride, captions, panels, zoom)
  (camera, place_words(ride, captions, foremost_of(ride, zoom), camera, panels.room_for_words()))
}

// The piece that the label points to, any borrowed detail, and the rest of the newest one.
fn details_of(caption: Caption, camera: Camera) -> List<Area> {
  areas = caption.newest[..1] + [caption.borrowed].filter_map(area => area) + caption.newest[1..]
  areas.map(area => area.within(caption.frame(camera)))
}

// A cyclist is mostly gaps, so one may stand over half of a detail.
fn is_obscured(detail: Area, cyclists: [Area], words: [Area]) -> Bool {
  size = detail.high - detail.low
  max(size.x, size.y) < 12.0
    or words.any(area => area.overlaps(detail))
    or cyclists.any(
      area => area.overlaps(detail) and area.cut_to(detail).surface() > 0.5 * detail.surface()
    )
}

// Whether another marvel's figure is under 20 pixels from this one's label.
fn has_stray_figure(placements: [Placement], plot: Int) -> Bool {
  label = placements[plot].label else return false
  for other, placed in placements {
    figure = placed.figure else continue
    gap = (figure.low - label.high).greatest(label.low - figure.high).greatest(Vector {})
    if other != plot and gap.length() < 20.0 { return true }
  }

  false
}

// Says what's wrong with the words at a stop, if anything is.
fn fault_at(ride: Ride, captions: [Caption], panels: Panels) -> Str? {
  (plot, room) = (ride.here(), room_left_by(panels))
  (camera, placements) = laid_out(ride, captions, panels, 1)
  own = placements[plot]
  if own.label is none or own.figure is none { return "the label or the figure is left out" }
  if (own.note is not none) != ride.corrected_at.has(plot) { return "the note is wrong" }
  if has_stray_figure(placements, plot) { return "another's figure is by the label" }

  detail = Area.around(captions[plot].detail(camera), Vector(3, 3))
  words = placements.flat_map(placed => Placement { ..placed, note: none }.areas())
  for area in words + own.areas() + [detail] {
    if area.joined(room.border) != room.border { return "something is over the border" }
    if room.taken.any(panel => panel.overlaps(area)) { return "something is under a panel" }
  }

  bicycle = cyclist_area(camera, ride)
  if bicycle.joined(room.border) != room.border { return "the bicycle is over the border" }
  if panels.remark is none and room.taken.any(panel => panel.overlaps(bicycle)) {
    return "the bicycle is under a panel"
  }

  notes = placements.filter_map(placed => placed.note)
  for i, area in words {
    others = notes + words[..i] + [detail, bicycle]
    if others.any(other => other.overlaps(area)) { return "a label or a figure isn't clear" }
  }

  lie = liar_area(camera, ride.town, ride.lie.place)
  for other, placed in placements {
    label = placed.label else continue
    pieces = details_of(captions[other], camera)
    covered = pieces.find_where(piece => piece.overlaps(label)) else continue

    // There's always room beside the piece that it points to, until a note or a remark comes.
    is_crowded =
      other == plot and (covered > 0 or own.note is not none or panels.remark is not none)
    in_the_way =
      pieces[..covered + 1] + [bicycle, lie, detail.grown(7)] + [own.note].filter_map(note => note)
    if not is_crowded or room.shift_to_fit([label], sights: in_the_way) is not none {
      return "a label is over its detail"
    }
  }

  if ride.lie.place == plot {
    if lie.joined(room.border) != room.border { return "the lie is over the border" }
    if (room.taken + words + notes + [bicycle]).any(other => other.overlaps(lie)) {
      return "the lie is covered"
    }

    // The piece that the label points to, and the loan if there is one.
    details =
      details_of(captions[plot], camera)[..if captions[plot].borrowed is none { 1 } else { 2 }]
    if not details.all(shown => room.is_clear(shown)) { return "a detail is out of view" }
    if panels.remark is none and captions[plot].borrowed is not none {
      if details.any(
        shown => is_obscured(shown, [lie], notes + [own.label].filter_map(area => area))
      ) {
        return "a detail can't be made out"
      }

      if is_obscured(details[1], [bicycle], words) { return "the loan can't be made out" }
    }
  }

  if own.note is some(note) and notes.count(other => other.overlaps(note)) > 1 {
    return "another note is over this one"
  }

  none
}

// Goes to every stop of every sheet, with no marvel corrected and with all of them, since their
// notes then take the most room. That second bicycle can be parked there, as an address would do.
fn at_every_stop(is_parked: Bool, check: fn(Ride, Ride, [Caption])) {
  for sheet in 1..=last_sheet {
    var standing = Ride(sheet), corrected = Ride.resumed(sheet, standing.town.plot_indexes())
    captions = captions_of(standing.town)
    for plot in standing.town.plot_indexes() {
      arrive_at(edit standing, plot, frame: longest_frame)
      if is_parked {
        corrected.park_at(standing.spot())
      } else {
        arrive_at(edit corrected, plot, frame: longest_frame)
      }

      check(standing, corrected, captions)
    }
  }
}

// Chases the lie round every sheet. They take turns at the loans that other orders would bring.
fn at_every_hideout(check: fn(Ride, [Caption])) {
  for sheet in 1..=last_sheet {
    var ride = Ride(sheet)
    var captions = captions_of(ride.town)
    for _ in 0..=20 {
      plot = arrive_at_lie(edit ride)
      lenders = lenders_to(ride.town, plot)
      if plot != truth {
        captions[plot] = caption_of(ride.town, plot, lenders[sheet / 3 % lenders.size])
      }

      check(ride, captions)
      _ = ride.ring_bell()
    }
  }
}

fn expect_no_faults(ride: Ride, captions: [Caption], layouts: [Panels]) {
  for panels in layouts {
    expect fault_at(ride, captions, panels).map(fault => located(fault, ride, panels)) == none
  }
}

fn located(fault: Str, ride: Ride, panels: Panels) -> Text {
  Vector { x, y } = panels.screen
  "{fault}, on plot {ride.here()} of sheet {ride.town.sheet}, at {x} by {y}"
}

test "at every stop the marvel's words are placed, and all words are in the clear" with test_tabs {
  set_time_limit(900s)
  layouts = tight_layouts()
  at_every_stop(is_parked: false, (standing, corrected, captions) => {
    expect_no_faults(standing, captions, layouts)
    expect_no_faults(corrected, captions, layouts)
  })
}

test "wherever the lie waits it's in full view, and so are the words, then and after"
    with test_tabs {
  set_time_limit(900s)
  layouts = tight_layouts()
  calling = layouts.filter(panels => panels.remark is none).map(during_call)
  at_every_hideout((ride, captions) => {
    var rung = ride
    _ = rung.ring_bell()
    rung.advance(2.0)
    expect_no_faults(ride, captions, layouts + calling)
    expect_no_faults(rung, captions, layouts)
  })
}

test "at its stops, the lie is larger on the screen at each stage" with test_tabs {
  set_time_limit(300s)
  layouts = tight_layouts()
  for sheet in 1..=30 {
    var ride = Ride(sheet), stops = List<Ride>()
    captions = captions_of(ride.town)
    for _ in 0..=20 {
      _ = arrive_at_lie(edit ride)
      stops.push(ride)
      _ = ride.ring_bell()
    }

    for panels in layouts {
      sizes = stops.map(stop => {
        lie = liar_area(view_of(stop, captions, panels, 1), stop.town, stop.lie.place)
        (stop.town.version(stop.lie.place).telling.stage, lie.high.y - lie.low.y)
      })

      for (stage, height) in sizes {
        expect sizes.all(other => other.0 >= stage or other.1 < height)
      }
    }
  }
}

test "a view that has drawn back can still be zoomed, and keeps the bicycle in it" with test_tabs {
  set_time_limit(120s)
  tab = open_town("/?sheet=3")
  tab.resize(568, 320)
  panels = panels_in(tab)
  ride = ride_beside(3, 20)
  captions = captions_of(ride.town)
  usual = view_of(ride, captions, panels, 1)
  expect usual.zoom < Camera.following(ride, panels.screen, 1).zoom
  for magnification in [0.35, 2.0] {
    camera = view_of(ride, captions, panels, magnification)
    expect camera.zoom.is_near(magnification * usual.zoom, 0.000001)
    expect camera.pixel_of(ride.position()).distance_to(usual.pixel_of(ride.position())) < 0.001
  }
}

// Says what's wrong with the marvel's own words at a stop that's seen at another zoom.
fn fault_when_zoomed(ride: Ride, captions: [Caption], panels: Panels, zoom: F64) -> Str? {
  (camera, placements) = laid_out(ride, captions, panels, zoom)
  own = placements[ride.here()]
  (some(label), some(figure)) =
    (own.label, own.figure) else return "the label or the figure is left out"

  if has_stray_figure(placements, ride.here()) { return "another's figure is by the label" }
  covers = placements.flat_map(placed => placed.areas()) + [cyclist_area(camera, ride)]
  for area in [label, figure] {
    if not room_left_by(panels).is_clear(area) { return "the words are out of view" }
    if covers.count(cover => cover.overlaps(area)) > 1 { return "the words are covered" }
  }

  none
}

// These are the keys' steps out and in, and one that only the wheel or a pinch gives.
const zooms = [0.35, 0.41, 0.512, 0.64, 0.8, 0.95, 1.25, 1.56, 2.0]

// The sheets of each story take turns at them.
fn zoom_for(sheet: Int, plot: Int) -> F64 { zooms[(sheet / 3 + plot) % zooms.size] }

fn expect_no_faults_when_zoomed(ride: Ride, captions: [Caption], layouts: [Panels]) {
  zoom = zoom_for(ride.town.sheet, ride.here())
  for panels in layouts {
    fault = fault_when_zoomed(ride, captions, panels, zoom)
    expect fault.map(found => "{located(found, ride, panels)} and zoom {zoom}") == none
  }
}

test "at every stop the label and the figure are whole, at any zoom" with test_tabs {
  set_time_limit(900s)
  layouts = tight_layouts() + opening_layouts(false)
  calling = layouts.map(panels => if panels.remark is none { during_call(panels) } else { panels })
  at_every_stop(is_parked: true, (standing, corrected, captions) => {
    is_by_lie = standing.lie.place == standing.here()
    expect_no_faults_when_zoomed(standing, captions, if is_by_lie { calling } else { layouts })
    expect_no_faults_when_zoomed(corrected, captions, layouts)
  })
}

// A ride that starts from an address has the opening words too. They're still there after a ring.
fn opening_layouts(has_warning: Bool) -> List<Panels> {
  ride = ride_beside(3, 1)
  tab = open_saved(3, all_but([1]))
  tab.visit("/?sheet=3&at={ride.spot().written()}")
  tab.set_storage_full(true)
  wait(4s)
  if has_warning { tab.click("Ring") }
  expect tab.count(css("header p")) > 0 and remark(tab).ends_with(warning) == has_warning
  windows.map(((width, height)) => {
    tab.resize(width, height)
    panels_in(tab)
  })
}

test "a ride that starts at any stop has the marvel's words, under the opening ones"
    with test_tabs {
  set_time_limit(900s)
  (quiet, rung) = (opening_layouts(false), opening_layouts(true))
  at_every_stop(is_parked: true, (standing, corrected, captions) => {
    expect_no_faults(standing, captions, quiet)
    expect_no_faults(corrected, captions, quiet + rung)
  })
}

test "a ride that starts at the lie's stop has them too, as it calls" with test_tabs {
  set_time_limit(900s)
  layouts = opening_layouts(false).map(during_call)
  at_every_hideout((ride, captions) => {
    expect_no_faults(ride, captions, layouts)
    expect_no_faults_when_zoomed(ride, captions, layouts)
  })
}

test "no other figure comes near the label of the marvel that the bicycle is passing"
    with test_tabs {
  set_time_limit(300s)
  layouts = tight_layouts()
  for sheet in 1..=30 {
    var ride = Ride(sheet)
    captions = captions_of(ride.town)
    for plot in 1..=20 {
      ride.visit(plot)
      while ride.aim is not :coast {
        ride.advance(longest_frame)
        for i, panels in layouts {
          zoom = zoom_for(sheet, plot + i)
          (_, placements) = laid_out(ride, captions, panels, zoom)
          expect (sheet, plot, i, has_stray_figure(placements, ride.here()))
            == (sheet, plot, i, false)
        }
      }
    }
  }
}
