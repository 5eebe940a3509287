// Steering by keys that are held down.
import ./rules/vector { Vector }
import ./session

var held_keys = Set<Text>()

// These are physical keys, so W, A, S and D are in the same place on any layout.
table heading_of(code: Str) -> Vector? {
  "ArrowUp" or "KeyW"    => Vector(0, 1)
  "ArrowDown" or "KeyS"  => Vector(0, -1)
  "ArrowLeft" or "KeyA"  => Vector(-1, 0)
  "ArrowRight" or "KeyD" => Vector(1, 0)
  else                   => none
}

// Returns false if the key isn't one that steers.
pub fn press(event: KeyEvent) -> Bool {
  if heading_of(event.code) is none or event.ctrl or event.meta or event.alt { return false }
  event.prevent_default()
  if not @held_keys.has(event.code) {
    @held_keys.add(event.code)
    steer()
  }

  true
}

pub fn release(code: Str) {
  if not @held_keys.has(code) { return }
  @held_keys.swap_remove(code)

  // A guided ride that's under way was asked for after this key went down.
  if session.outing.ride.aim is not :follow(_) { steer() }
}

pub fn release_all() {
  for code in copy @held_keys { release(code) }
}

fn steer() {
  var heading = Vector {}
  for code in @held_keys { heading += heading_of(code) else Vector {} }

  session.head(heading)
}

// A key that's let go in another window is never reported.
task release_on_blur {
  loop {
    await Window.wait_for(["blur"])
    release_all()
  }
}
