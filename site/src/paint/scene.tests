// These correct every marvel of each story, and read the canvas's pixels for what each one leaves.
import test_tabs { BrowserTab, TestColor, css, wait }
import ../art/frame { to_paper }
import ../art/marvel { Marvel }
import ../art/sketch { Sketch }
import ../helpers { captions_of, open_town, panels_in }
import ../rules/paving { gates_of, path_corner }
import ./camera { Camera }
import ./captions { Caption }
import ./views { view_of }

with test_tabs

const window_size = Vector { x: 880.0, y: 800.0 }

// The truth is drawn over the middle of an outline, and covers it this far out.
const truth_reach = 19.0

// A page, and a copy of its ride that says where things should be on the canvas.
type Tour { tab: BrowserTab, ride: Ride, captions: List<Caption>, camera: Camera }

fn Tour.new(sheet: Sheet) -> Tour {
  tab = open_town("/?sheet={sheet}")
  tab.resize(880, 800)

  // Opening the sheet again starts the page's clock along with the copy's.
  tab.press("n")
  tab.click("Open that sheet")
  ride = Ride(sheet)
  Tour {
    tab,
    ride,
    captions: captions_of(ride.town),
    camera: Camera.following(ride, window_size, 1),
  }
}

fn Tour.pass_frames(edit self, frames: Size) {
  wait(250ms * frames)
  for _ in 0..frames { @ride.advance(0.25) }
}

fn Tour.correct(edit self, plot: Int) {
  @tab.click("Follow the rumor")
  @ride.visit(plot)
  while @ride.aim is not :coast { @pass_frames(4) }

  @tab.click("Ring")
  _ = @ride.ring_bell()
  @pass_frames(12)
  @camera = view_of(@ride, @captions, panels_in(@tab), 1)
}

// A thin line can fall on either side of a point.
fn Tour.reddest_at(self, pixel: Vector) -> TestColor {
  around = [(-0.5, -0.5), (-0.5, 0.5), (0.5, -0.5), (0.5, 0.5)]
  colors = around.map(((x, y)) => @tab.color_at(css("canvas"), pixel.x + x, pixel.y + y))
  colors.max_by(color => color.r) else panic("there are four pixels")
}

// Those of the pixels that are in the window, and not under the plot's note.
fn Tour.uncovered(self, pixels: [Vector], plot: Plot) -> List<Vector> {
  note = @note_middle(plot)
  pixels
    .filter(pixel => 1.0 < pixel.x < window_size.x - 1.0 and 1.0 < pixel.y < window_size.y - 1.0)
    .filter(pixel => (pixel.x - note.x).abs() > 130.0 or (pixel.y - note.y).abs() > 38.0)
}

fn Tour.note_middle(self, plot: Plot) -> Vector {
  @camera.pixel_of(plot.center) - Vector(0, 50.0 + 18.0 * @camera.zoom)
}

// The paper's red is 18 and the chalk's is 242. Only the pencil has more red than green.
fn is_marked(color: TestColor) -> Bool { color.r > 40 }
fn is_faint(color: TestColor) -> Bool { 40 < color.r < 160 }
fn is_chalk(color: TestColor) -> Bool { 200 < color.r <= color.g }
fn is_pencil(color: TestColor) -> Bool { color.r > color.g }

// The points at which a sketch's main lines begin or turn.
fn landmarks(sketch: Sketch, frame: Frame) -> List<Vector> {
  var points = List<Vector>()
  for stroke in sketch {
    if stroke.ink is not :solid | :shaded | :line { continue }
    for command in stroke.path.replace("L", "M").split('M') {
      point = first_point(command) else continue
      points.push(stroke.frame.within(frame).locate(point))
    }
  }

  points
}

fn up_to_six(points: [Vector]) -> List<Vector> {
  count = min(points.size, 6)
  List.filled_by(count, i => points[i * points.size / count])
}

const numeric = ascii_set("0123456789.-e")

fn first_point(path: Str) -> Vector? {
  (x, some(rest)) = path.cut(' ') else return none
  Vector(try x.to_float(), try rest[..rest.bytes.skip(0, numeric)].to_float())
}

// The ground and each piece that stood on it are where they were when the bell rang.
fn Tour.check_outlines(self, index: Int) {
  (plot, marvel) = (@ride.town.plots[index], Marvel(@ride.town, index))
  rung_at = @ride.corrected_at.get(index) else panic("it has been corrected")
  frame = Frame.at(to_paper(plot.center), scale: plot.radius / 100.0).within(@camera.frame())
  pieces =
    marvel.pieces.map(piece => landmarks(piece.sketch, piece.frame_at(rung_at).within(frame)))

  var seen = List<TestColor>()
  for outline in [landmarks(marvel.lying, frame)] + pieces {
    in_view = @uncovered(outline, plot)
      .filter(pixel => pixel.distance_to(frame.origin) > truth_reach * @camera.zoom)
    colors = up_to_six(in_view).map(pixel => @reddest_at(pixel))

    // A point or two may be behind the bicycle or a label.
    expect colors.count(is_marked) >= colors.size - 2
    seen += colors
  }

  // Some points are brighter, since they fall on a house or a curb.
  expect 2 * seen.count(is_faint) > seen.size
}

fn Tour.check_paths(self, index: Int) {
  plot = @ride.town.plots[index]
  var paths: List<List<Vector>> = [List.filled_by(18, i => path_corner(plot, 18 + i))]
  for gate in gates_of(@ride.town, index) {
    // Uneven steps can't all fall between the dashes.
    shares = List.filled_by(20, i => 0.1 + 0.8 * (0.618 * F64(i)).floor_mod(1.0))
    paths.push(shares.map(share => path_corner(plot, gate).toward(plot.ring_corner(gate), share)))
  }

  for path in paths {
    pixels = @uncovered(path.map(point => @camera.pixel_of(point)), plot)
    expect pixels.any(pixel => is_pencil(@reddest_at(pixel)))
  }
}

// Looks along a row of pixels, as far as `reach` to either side.
fn Tour.finds(self, middle: Vector, reach: F64, is_wanted: fn(TestColor) -> Bool) -> Bool {
  row = List.filled_by(reach.to_int_clamped(0, 100), i => middle + Vector(2.0 * F64(i) - reach, 0))
  row.any(pixel => is_wanted(@reddest_at(pixel)))
}

test "every corrected marvel leaves its outlines, its paths, the truth and a note" {
  set_time_limit(600s)
  var tour = Tour(each(1, 2, 3))
  for index in 1..=20 {
    tour.correct(index)
    tour.check_outlines(index)
    tour.check_paths(index)

    (plot, camera) = (tour.ride.town.plots[index], tour.camera)
    expect tour.finds(camera.pixel_of(plot.center), truth_reach * camera.zoom, is_chalk)
    expect tour.finds(tour.note_middle(plot) - Vector(0, 5), 30.0, is_pencil)
  }
}
