import site
import widgets/shortcuts
import ./drawing { Drawing }
import ./session
import ./steering

const config = site.Config { base: "./" }

type Action = | ring

const commands = [shortcuts.Command { id: Action.ring, label: "Ring the bell", keys: "space" }]

var listener = shortcuts.Listener()

fn run(action: Action) {
  match action {
    :ring => session.ring()
  }
}

fn press(event: KeyEvent) {
  steering.press(event)
  if @listener.press(event, commands) is some(action) and not event.repeat { run(action) }
}

view Page() {
  <main class="dark" on.keydown={press(event)} on.keyup={steering.release(event.code)}>
    <Drawing/>
  </main>
}
