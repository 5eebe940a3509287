// The view that the rider has chosen, and the camera that eases toward it.
import ./outing { Outing }
import ./paint/camera { Camera }
import ./paint/captions { Caption }
import ./paint/panels { Panels }
import ./paint/placement { Foremost, foremost_of }
import ./paint/views { view_of }
import ./rules/ride { Ride }
import ./rules/vector { Vector }

data Shot {
  camera: Camera? = none,  // It's none until the first frame, which shows the start at once.
  is_whole_sheet: Bool = false,
}

var shot = Shot {}
var magnification = 1.0

pub live camera = @shot.camera
pub live shows_whole_sheet = @shot.is_whole_sheet

// The magnification is the rider's and not the ride's, so it carries over on purpose.
pub fn start_afresh() { @shot = Shot {} }

pub fn open_whole_sheet() { @shot.is_whole_sheet = true }
pub fn close_whole_sheet() { @shot.is_whole_sheet = false }
pub fn toggle_whole_sheet() { @shot.is_whole_sheet = not @shot.is_whole_sheet }

// The whole sheet has only one size, and zooming in just closes it.
pub fn magnify(factor: F64) {
  if @shows_whole_sheet {
    @shot.is_whole_sheet = factor <= 1.0
  } else {
    @magnification = (@magnification * factor).clamp(0.35, 2.0)
  }
}

pub fn follow(outing: Outing, seconds: F64, panels: Panels, captions: [Caption]) {
  target = if @shows_whole_sheet {
    Camera.over(outing.ride.town, panels)
  } else {
    view_of(outing.ride, captions, panels, @magnification, is_lie_riding: outing.lie.is_riding())
  }

  @shot.camera = @shot.camera?.eased_toward(target, seconds) else target
}

pub fn ground_on_whole_sheet(pixel: Vector) -> Vector? {
  if @shows_whole_sheet { @camera?.ground_at(pixel) } else { none }
}

pub fn foremost(ride: Ride) -> Foremost? {
  if @shows_whole_sheet { none } else { foremost_of(ride, @magnification) }
}
