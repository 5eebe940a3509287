import site
import widgets/shortcuts { Command }
import ./drawing { Drawing }
import ./handlebars { Handlebars }
import ./session
import ./steering
import ./title_block { TitleBlock }

const config = site.Config { base: "./" }

type Action = ring | follow_rumor | go_smaller

const commands = [
  Command { id: Action.ring, label: "Ring the bell", keys: "space" },
  Command { id: Action.follow_rumor, label: "Follow the rumor", keys: "f" },
  Command { id: Action.go_smaller, label: "Ride toward smaller things", keys: "t" },
]

var listener = shortcuts.Listener()

fn run(action: Action) {
  match action {
    :ring => session.ring()
    :follow_rumor => session.follow_rumor()
    :go_smaller => session.go_smaller()
  }
}

fn press(event: KeyEvent) {
  steering.press(event)
  if @listener.press(event, commands) is some(action) and not event.repeat { run(action) }
}

view Page() {
  <main class="dark" on.keydown={press(event)} on.keyup={steering.release(event.code)}>
    <Drawing/>
    <Introduction/>
    // A clicked button doesn't take the focus, so Space goes on ringing the bell. One that was
    // reached by Tab keeps Space for itself.
    <div
      on.mousedown={event.prevent_default()}
      on.keydown={if event.key == " " { event.stop_propagation() }}
    >
      <Handlebars/>
    </div>
    <TitleBlock/>
  </main>
}

view Introduction() {
  <header class="panel">
    <h1>"It was {session.rumor.truth}"</h1>
    if not session.has_set_off {
      <p>
        "You are a correction, on a bicycle. The lie left ten minutes ago, and the town has been redrawn wherever it was believed."
      </p>
      <p class="note for-keys">
        "Ride with the arrow keys, or click a street. Space rings the bell."
      </p>
      <p class="note for-touch">"Tap a street to ride there."</p>
    }
  </header>
}
