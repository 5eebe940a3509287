// Each street is named along its middle, with an arrow that shows which way the rumor went.
import math { pi }
import ../art/area { Area }
import ../rules/town { Town }
import ../rules/spread { truth }
import ../rules/vector { Vector }
import ./lettering { Lettering }
import ./pen { Pen }

const names: List<Text> = [
  "HEARSAY LANE", "APPARENTLY ST", "THEY SAY WAY", "UPPER ESTIMATE", "HONESTLY HILL",
  "GRAPEVINE WALK", "SECONDHAND ROW", "BY ALL ACCOUNTS", "ALLEGED AVENUE", "NO REALLY ROAD",
  "THE LONG STRETCH", "COUSIN'S FRIEND ST", "AT LEAST STREET", "EMBROIDERY ROW", "ROUGHLY PLACE",
  "BETWEEN OURSELVES", "GREAT TATTLE ST",
]

const paint = Lettering { size: 10.0, color: "#b4c9ea", background: "transparent" }

// A name is left out if the lie would stand on it.
pub fn draw_street_names(pen: Pen, town: Town, lie: Area) {
  if pen.camera.zoom < 0.7 { return }

  // The streets from the bakery are too short for names. The names run out at the cross streets,
  // which come last, and which the rumor never took.
  for i, street in town.streets.filter(street => street.from != truth) {
    (start, end) = town.ends_of(street)
    if i >= names.size or not pen.camera.can_see(start, start.distance_to(end)) { continue }
    write_along(
      pen,
      names[(i + town.sheet) % names.size],
      pen.camera.pixel_of(start),
      pen.camera.pixel_of(end),
      lie,
    )
  }
}

fn write_along(pen: Pen, name: Str, start: Vector, end: Vector, lie: Area) {
  is_leftward = end.x < start.x
  text = if is_leftward { "← {name}" } else { "{name} →" }
  width = paint.width_of(pen.context, text)
  (middle, half) = (start.toward(end, 0.5), (end - start).direction() * (width / 2.0))
  gap = lie.middle().nearest_on_line(middle - half, middle + half).distance_to(lie.middle())
  if width > start.distance_to(end) or gap < lie.middle().distance_to(lie.high) + 6.0 { return }
  angle = (end - start).angle() + if is_leftward { pi } else { 0.0 }
  paint.write(pen, text, middle, angle: angle)
}
