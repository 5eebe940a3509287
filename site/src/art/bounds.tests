import ./piece { piece }
import ./sketch { circle, line, placed }

fn area(left: F64, bottom: F64, right: F64, top: F64) -> Area {
  Area { low: Vector(left, bottom), high: Vector(right, top) }
}

test "lines, curves and circles are measured, wherever they're placed" {
  expect bounds_of(line("M1 2h10V8l-20 1Zm0 -5L3 0")) == area(-9, -3, 11, 9)
  expect bounds_of(line("M0 0Q5 20 10 0c0 -8 4 -8 4 0")) == area(0, -6, 14, 10)
  expect bounds_of(placed(line(circle(5, 0, 2)), 100, 50, -2)) == area(86, 46, 94, 54)
}

test "a piece reaches as far as it moves" {
  post = line("M0 0H2V10")
  expect reach_of(piece(post, 30, 5, 0.5)) == area(30, 5, 31, 10)
  sailing = reach_of(piece(post, 30, 5, 0.5, motion: :sail))
  expect sailing.low.x.is_near(20, 0.2) and sailing.high.x.is_near(41, 0.2)
}
