type Place = Int where 0 <= it <= 40
type Length = Int where 0 <= it <= 16
data Block { x: Place, y: Place, width: Length, height: Length }
type Blocks = List<Block> where it.size <= 4

fn Block.area(self) -> Area {
  Area { low: Vector(F64(@x), F64(@y)), high: Vector(F64(@x + @width), F64(@y + @height)) }
}

fn is_clear(block: Block, panels: [Block], right: Int, down: Int) -> Bool {
  (left, top) = (block.x + right - 3, block.y + down - 3)
  (far, bottom) = (left + block.width + 6, top + block.height + 6)
  0 <= left
    and far <= 50
    and 0 <= top
    and bottom <= 50
    and panels.all(
      panel => far <= panel.x
        or panel.x + panel.width <= left
        or bottom <= panel.y
        or panel.y + panel.height <= top
    )
}

test "the shift is the shortest of all that fit" (first: Block, rest: Blocks, panels: Blocks) {
  blocks = rest + [first]
  var fitting = List<Vector>()
  for right in -50..=50 {
    for down in -50..=50 {
      if blocks.all(block => is_clear(block, panels, right, down)) {
        fitting.push(Vector(F64(right), F64(down)))
      }
    }
  }

  border = Area { low: Vector {}, high: Vector(50, 50) }
  room = Room { border, taken: panels.map(panel => panel.area()) }
  if room.shift_to_fit(blocks.map(block => block.area())) is some(shift) {
    expect fitting.has(shift) and fitting.all(other => other.length() >= shift.length())
  } else {
    expect fitting == []
  }
}
