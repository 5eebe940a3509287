// The molehill, at every size.
import ../rules/rumor { Stage }
import ./landforms { Crag }
import ./sketch { Sketch, placed }

pub const summit_height = 90.0
pub const mountain_outline = "M-68 0Q-34 50 0 90Q34 50 68 0A68 38 0 0 0 -68 0Z"
const base_scale = 0.74

// Each telling is steeper, craggier and snowier, and has the earlier ones for its foothills.
pub fn mountain(stage: Stage) -> Sketch {
  var sketch: Sketch = []
  if stage >= 3 { sketch += placed(peak(stage - 1), -40, 14, 0.42) }
  if stage >= 2 { sketch += placed(peak(stage - 1), 46, 12, -0.34) }
  sketch + placed(peak(stage), 0, 0, base_scale)
}

fn peak(stage: Stage) -> Sketch {
  Crag {
    height: summit_height / base_scale,
    sides: 8 + 2 * stage,
    levels: 3 + stage,
    steepness: 0.55 + 0.16 * F64(stage),
    roughness: 0.08 + 0.035 * F64(stage),
    snowy_levels: if stage >= 3 { stage - 1 } else { 0 },
  }.sketch()
}
