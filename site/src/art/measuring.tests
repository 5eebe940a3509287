// The tests' own way of measuring a drawing, which is cruder than the page's.
import ../rules/town { Town }
import ../rules/vector { Vector }
import ./marvel { Marvel }
import ./piece { Piece }

// A curve stays inside its control points, and an arc within its radii of its chord's middle.
fn points_around(path: Str) -> List<Vector> {
  var spaced = Text(path)
  for letter in "MLHVQCTSAZmlhvqctsaz".chars { spaced = spaced.replace("{letter}", ";{letter} ") }

  var points = List<Vector>(), at = Vector {}, start = Vector {}
  for step in spaced.split(';').list()[1..] {
    numbers = step[1..].words().list().map(word => word.to_float() else panic("{word} in {path}"))
    from = if step[0] is 'a'..='z' { at } else { Vector {} }
    command = step[..1].upper_ascii()
    end = match command {
      "Z" => start
      "H" => Vector(from.x + numbers[0], at.y)
      "V" => Vector(at.x, from.y + numbers[0])
      else => from + Vector(numbers[numbers.size - 2], numbers[numbers.size - 1])
    }

    if command == "A" {
      middle = at.toward(end, 0.5)
      points += [middle - Vector(numbers[0], numbers[1]), middle + Vector(numbers[0], numbers[1])]
    } else if numbers.size > 2 {
      points += numbers.chunks(2).map(pair => from + Vector(pair[0], pair[1]))
    }

    if command == "M" { start = end }
    points.push(end)
    at = end
  }

  points
}

// The lowest and the highest corner of a box round some points.
pub fn corners(points: [Vector]) -> List<Vector> {
  var low = points[0], high = points[0]
  for point in points {
    low = Vector(min(low.x, point.x), min(low.y, point.y))
    high = Vector(max(high.x, point.x), max(high.y, point.y))
  }

  [low, high]
}

// How far a piece reaches as it moves. A beam of light doesn't count.
pub fn points_reached(piece: Piece) -> List<Vector> {
  if piece.sketch.is_empty() or piece.motion is :sweep(_) { return [] }
  own = piece.sketch.flat_map(
    stroke => points_around(stroke.path).map(point => stroke.frame.locate(point))
  )

  var points = List<Vector>()
  for second in 0..21 {
    frame = piece.frame_at(F64(second))
    points += corners(own.map(point => frame.locate(point)))
  }

  points
}

// On one sheet or another, the lie can come from any other marvel that's at as late a stage.
pub fn lenders_to(town: Town, host: Int) -> List<Int> {
  stage = town.version(host).telling.stage
  town.plot_indexes()
    .filter(other => other != host and 0 < stage <= town.version(other).telling.stage)
}

pub fn borrowed_pieces(town: Town, host: Int, lender: Int) -> List<Piece> {
  own = Marvel(town, host).pieces
  Marvel(town, host, lender: lender).pieces.filter(piece => not own.has(piece))
}
