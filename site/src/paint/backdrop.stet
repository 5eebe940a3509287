// The paper, the streets and the houses never change, and there are too many lines in them to draw
// in every frame. So they're drawn once on square tiles, which are kept while they're in view.
import browser
import ../art/frame { Frame, to_paper }
import ../art/townscape { townscape }
import ../rules/town { Town }
import ../rules/vector { Vector }
import ./camera { Camera }
import ./ground { draw_paper, draw_streets, trace_streets }
import ./pen { Pen, Stencil }

const tile_size = 256

// Neighboring tiles overlap a little, or the seams would show.
const tile_spacing = 254.0

type Scenery { foot: Vector, reach: F64, stencil: Stencil }

pub type Backdrop {
  streets: Path2D,
  scenery: List<Scenery>,  // It goes from north to south, so that near things hide far ones.
  zoom: F64 = 1.0,
  tiles: Map<(Int, Int), HTMLCanvasElement> = Map(),
}

pub fn Backdrop.new(town: Town) -> Backdrop {
  scenery = townscape(town).sorted_by(fixture => -fixture.foot.y).map(fixture => {
    Scenery {
      foot: fixture.foot,
      reach: 2.2 * fixture.radius + 12.0,
      stencil: Stencil(fixture.sketch),
    }
  })

  Backdrop { streets: trace_streets(town), scenery }
}

pub fn Backdrop.draw(edit self, pen: Pen) {
  // A tile is stretched a little to follow the zoom, before it's worth drawing again.
  if not (0.85 < pen.camera.zoom / @zoom < 1.15) { (@zoom, @tiles) = (pen.camera.zoom, Map()) }

  pen.use_pixels()
  pen.context.global_alpha = 1
  stretch = pen.camera.zoom / @zoom
  (side, spacing) = (F64(tile_size) * stretch, tile_spacing * stretch)
  origin = pen.camera.frame().origin
  var in_view = Map<(Int, Int), HTMLCanvasElement>()
  for row in tiles_across(origin.y, spacing, pen.camera.screen.y) {
    for column in tiles_across(origin.x, spacing, pen.camera.screen.x) {
      tile = @tiles.get((column, row)) else @new_tile(column, row, pen.pixel_ratio)
      corner = origin + Vector(F64(column), F64(row)) * spacing
      pen.context.draw_image(tile, corner.x, corner.y, side, side)
      in_view[(column, row)] = tile
    }
  }

  @tiles = in_view
}

// The tiles that cover the screen along one axis, if tile 0 starts at `origin`.
fn tiles_across(origin: F64, spacing: F64, screen: F64) -> List<Int> {
  first = (-origin / spacing).floor().to_int_clamped()
  last = ((screen - origin) / spacing).floor().to_int_clamped()
  List.filled_by(last - first + 1, i => first + i)
}

expect tiles_across(150, 100, 400) == [-2, -1, 0, 1, 2]
expect tiles_across(-250, 100, 100) == [2, 3]

fn Backdrop.new_tile(self, column: Int, row: Int, pixel_ratio: F64) -> HTMLCanvasElement {
  // On a coarse screen, a few extra pixels keep a stretched tile from blurring.
  side = F64(tile_size)
  pixels = (side * max(pixel_ratio, 1.5)).to_int_clamped()
  tile = document.create_element("canvas")
  tile.width = pixels
  tile.height = pixels
  context = tile.get_context("2d") else return tile
  context.line_join = :round

  focus = Vector(F64(column) + 0.5, -F64(row) - 0.5) * (tile_spacing / @zoom)
  camera = Camera { focus, zoom: @zoom, screen: Vector(side, side) }
  @paint(Pen { context, camera, pixel_ratio: F64(pixels) / side })
  tile
}

fn Backdrop.paint(self, pen: Pen) {
  draw_paper(pen)
  draw_streets(pen, @streets)
  weight = min(0.7, 0.35 + 0.4 * @zoom)
  for thing in @scenery {
    if not pen.camera.can_see(thing.foot, thing.reach) { continue }
    pen.draw(thing.stencil, Frame.at(to_paper(thing.foot)), weight: weight)
  }
}
