// The ride that's under way, and the view of it.
import ./paint/camera { Camera }
import ./bell_sound
import ./paint/revisions { Chime }
import ./rules/ride { Ride }
import ./rules/vector { Vector }

pub var ride = Ride(1)

// It's none until the first frame, which shows the start at once.
pub var camera: Camera? = none

// The way that the bicycle is drawn, which swings round a little after its road does.
pub var facing = Vector(1, 0)

pub var chimes: List<Chime> = []
var magnification = 1.0

pub fn advance(seconds: F64, screen: Vector) {
  @ride.advance(seconds)
  @facing = @facing.toward(@ride.bicycle.heading(@ride.roads), min(1.0, 14.0 * seconds))
  target = Camera.following(@ride, screen, @magnification)
  @camera = @camera?.eased_toward(target, seconds) else target
}

pub fn head(heading: Vector) {
  @ride.steer(if heading.length() == 0.0 { :coast } else { :head(heading.direction()) })
}

pub fn ride_to_pixel(pixel: Vector) {
  view = @camera else return
  @ride.go_to(view.ground_at(pixel))
}

pub fn magnify(factor: F64) { @magnification = (@magnification * factor).clamp(0.35, 2.0) }

pub fn ring() {
  bell_sound.play()
  now = @ride.seconds
  @chimes.retain(chime => now - chime.rung_at < 2.0)
  @chimes.push(Chime { position: @ride.position(), reach: @ride.bell_reach(), rung_at: now })
  _ = @ride.ring_bell()
}
