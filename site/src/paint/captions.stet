// The pixels that a marvel's words and details would take up in a view, with nothing in their way.
import ../art/area { Area }
import ../art/frame { Frame, to_paper }
import ../art/marvel { Dimension }
import ../rules/plot { Plot }
import ../rules/vector { Vector }
import ./camera { Camera }
import ./revisions { note_area }
import ./room { elbow_room }

// What a marvel's words are attached to, and their sizes in pixels.
pub data Caption {
  plot: Plot,
  dimension: Dimension,
  highlight: Vector,
  newest: List<Area>,
  borrowed: Area?,
  label_width: F64,
  figure_width: F64,
  note_reach: F64,
}

// Takes the marvel's own coordinates to pixels.
pub fn Caption.frame(self, camera: Camera) -> Frame {
  Frame.at(to_paper(@plot.center), scale: @plot.radius / 100.0).within(camera.frame())
}

pub fn Caption.detail(self, camera: Camera) -> Vector { @frame(camera).locate(@highlight) }

pub fn Caption.detail_area(self, camera: Camera) -> Area {
  Area.around(@detail(camera), Vector(4, 4))
}

// The pixels that the label should leave uncovered, with the most important first.
pub fn Caption.sights(self, camera: Camera) -> List<Area> {
  frame = @frame(camera)
  @showpieces(camera) + @newest[1..].map(area => area.within(frame))
}

// The pixels of the piece that the label points to, and then of any detail that has been borrowed.
pub fn Caption.showpieces(self, camera: Camera) -> List<Area> {
  [some(@newest[0]), @borrowed].filter_map(area => area?.within(@frame(camera)))
}

pub fn Caption.middle_of_line(self, camera: Camera) -> Vector {
  @frame(camera).locate(@dimension.from.toward(@dimension.to, 0.5) + @dimension.offset)
}

// The figure goes on the outer side of its line.
pub fn Caption.usual_figure(self, camera: Camera) -> Area {
  outward = @frame(camera).stretch(@dimension.offset).direction()
  clearance = Vector(outward.x * (@figure_width / 2.0 + 8.0), outward.y * 14.0)
  Area.around(@middle_of_line(camera) + clearance, Vector(@figure_width / 2.0 + 3.0, 10.5))
}

// The label sits on a shelf that's above its detail, and runs away from the marvel's middle.
pub fn Caption.usual_label(self, camera: Camera) -> Area {
  side = 1.0.copysign(@highlight.x - 1.0)
  elbow = Vector(side * max(@highlight.x.abs() + 22.0, 50.0), max(@highlight.y + 22.0, 72.0))
  half = Vector(@label_width / 2.0 + 4.0, 9)
  Area.around(@frame(camera).locate(elbow) + Vector(side * half.x, -half.y), half)
}

// The same, but moved off its detail if it would cover that.
pub fn Caption.clear_label(self, camera: Camera) -> Area {
  label = @usual_label(camera)
  label.moved(label.grown(elbow_room).shift_off(@sights(camera)))
}

pub fn Caption.note_area(self, camera: Camera, is_brief: Bool) -> Area {
  note_area(camera, @plot.center, @note_reach, is_brief)
}

pub fn Caption.has_dimension(self, camera: Camera) -> Bool {
  not camera.is_far_off() or @plot.radius * camera.zoom >= 70.0
}

pub fn Caption.has_label(self, camera: Camera) -> Bool {
  not camera.is_far_off() and @plot.radius * camera.zoom >= 80.0
}
