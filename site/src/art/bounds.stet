// How much paper a piece takes up, worked out from its paths.
import ../rules/vector { Vector }
import ./area { Area }
import ./piece { Piece }
import ./sketch { Sketch }

const commands = ascii_set("MLHVQCTAZmlhvqctaz")

// The slowest motion repeats within this many seconds.
const longest_cycle = 21

// Everywhere that it goes as it moves. A beam is only light, so it takes up nothing but its lamp.
pub fn reach_of(piece: Piece) -> Area {
  if piece.motion is :sweep(_) { return Area.around(piece.frame_at(0).origin, Vector(1, 1)) }
  corners = bounds_of(piece.sketch).corners()
  frames = List.filled_by(longest_cycle, second => piece.frame_at(F64(second)))
  Area.enclosing(frames.flat_map(frame => corners.map(corner => frame.locate(corner))))
}

// A piece that sails is measured in the middle of its course.
pub fn at_rest(piece: Piece) -> Area {
  reach_of(if piece.motion is :sail { Piece { ..piece, motion: :still } } else { copy piece })
}

pub fn reach_of_all(pieces: [Piece]) -> Area {
  Area.enclosing(pieces.flat_map(piece => reach_of(piece).corners()))
}

fn bounds_of(sketch: Sketch) -> Area {
  Area.enclosing(sketch.flat_map(stroke => trace(stroke.path).map(at => stroke.frame.locate(at))))
}

// Points along a path, and round its arcs.
fn trace(path: Str) -> List<Vector> {
  var points = List<Vector>(), at = Vector {}, start = Vector {}, rest = path
  while not rest.is_empty() {
    length = 1 + (rest.bytes[1..].find_in(commands) else rest.size - 1)
    numbers = rest[1..length].words().list().map(word => word.to_float() else panic("a bad path"))
    origin = if rest[0] is 'a'..='z' { at } else { Vector {} }
    command = rest[..1].upper_ascii()
    stops: List<Vector> = match command {
      "Z" => [start]
      "H" => [Vector(origin.x + numbers[0], at.y)]
      "V" => [Vector(at.x, origin.y + numbers[0])]
      "A" => [origin + Vector(numbers[5], numbers[6])]
      else => numbers.chunks(2).map(pair => origin + Vector(pair[0], pair[1]))
    }

    end = stops[stops.size - 1]
    if command == "A" {
      points += Area.around(at.toward(end, 0.5), Vector(numbers[0], numbers[1])).corners()
    } else if stops.size > 1 {
      controls = [at] + stops
      points += List.filled_by(5, i => on_curve(controls, F64(i + 1) / 6.0))
    }

    if command == "M" { start = end }
    points.push(end)
    (at, rest) = (end, rest[length..])
  }

  points
}

// De Casteljau's construction.
fn on_curve(controls: [Vector], share: F64) -> Vector {
  if controls.size == 1 { return controls[0] }
  on_curve(
    List.filled_by(controls.size - 1, i => controls[i].toward(controls[i + 1], share)),
    share,
  )
}
