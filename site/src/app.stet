import icons { Icon }
import router
import site
import widgets/dialog
import widgets/shortcuts { Command }
import widgets/tooltips
import ./bell_sound { AudioBell, Bell }
import ./drawing { Drawing }
import ./handlebars { Handlebars }
import ./paint/lettering { CanvasWords, Words }
import ./rules/lie { Lie }
import ./rules/ride { Ride }
import ./saves
import ./schedule { Schedule, Stamp }
import ./session
import ./sheets { SheetChooser }
import ./steering
import ./title_block { TitleBlock }
import ./viewfinder

with Words = CanvasWords {}, Bell = AudioBell {}

const config = site.Config { base: "./" }

// There's no timer: a ride only starts when a sheet is chosen, or an address is opened.
claim never uses Ride.new except [session.ride_on_load, session.start]

claim never uses session.start except [
  session.open,
  session.follow_back_and_forward,
  session.follow_return_to_page,
]

claim never uses session.open except [SheetChooser]
claim never uses Ride.park_at except [saves.load]

// Riding adds nothing to the history. Only choosing a sheet does.
claim never uses router.push except [session.open]
claim never uses router.step
claim never uses router.replace except [session.open, session.keep_place]

// A sheet's corrections are only forgotten when it's chosen afresh.
claim never uses Storage.set except [saves.keep, saves.forget]
claim never uses saves.keep except [session.ring]
claim never uses saves.forget except [session.open]

// Ringing is optional: only the keys and the buttons do it.
claim never uses Ride.ring_bell except [run, Handlebars]
claim never uses run except [Page]
claim never uses Ride.resumed except [saves.load]

// Only a correction moves the lie.
claim never uses Lie.flee except [Ride.ring_bell, Ride.resumed]

// Every shortcut goes through the one function that's never given a steering key.
claim never uses shortcuts.Listener.press except [try_shortcut]

type Panel = revisions | sheets | help

type Action =
  | ring
  | follow_rumor
  | go_smaller
  | chase_lie
  | toggle_whole_sheet
  | zoom_in
  | zoom_out
  | show(Panel)

const commands = [
  Command { id: Action.ring, label: "Ring the bell", keys: "space" },
  Command { id: Action.follow_rumor, label: "Follow the rumor", keys: "f" },
  Command { id: Action.go_smaller, label: "Ride toward smaller things", keys: "t" },
  Command { id: Action.chase_lie, label: "Chase the lie", keys: "l" },
  Command { id: Action.toggle_whole_sheet, label: "See the whole sheet", keys: "m" },
  Command { id: Action.zoom_in, label: "Zoom in", keys: "plus" },
  Command { id: Action.zoom_out, label: "Zoom out", keys: "-" },
  Command { id: Action.show(:revisions), label: "List the revisions", keys: "r" },
  Command { id: Action.show(:sheets), label: "Choose another rumor", keys: "n" },
  Command { id: Action.show(:help), label: "Show this help", keys: "?" },
]

// On many keyboards a plus takes Shift, which makes it a different shortcut.
const unlisted_commands = [Command { id: Action.zoom_in, label: "Zoom in", keys: "shift+plus" }]

var listener = shortcuts.Listener()
var panel: Panel? = none

fn run(action: Action) {
  match action {
    :ring => session.ring()
    :follow_rumor => session.follow_rumor()
    :go_smaller => session.go_smaller()
    :chase_lie => session.chase_lie()
    :toggle_whole_sheet => viewfinder.toggle_whole_sheet()
    :zoom_in => viewfinder.magnify(1.25)
    :zoom_out => viewfinder.magnify(0.8)
    :show(wanted) => {
      steering.release_all()
      @panel = wanted
    }
  }
}

fn press(event: KeyEvent) {
  if not steering.press(event) { try_shortcut(event) }
}

fn try_shortcut(event: KeyEvent) {
  // Whatever they type, the keys in the places of W, A, S and D aren't shortcuts by themselves.
  proved require event.code is not "KeyW" | "KeyA" | "KeyS" | "KeyD"
    or event.ctrl
    or event.alt
    or event.meta

  action = @listener.press(event, commands[..] + unlisted_commands) else return
  if not event.repeat { run(action) }
}

view Page() {
  <main class="dark" on.keydown={press(event)} on.keyup={steering.release(event.code)}>
    <Drawing/>
    <Introduction/>
    // A clicked button doesn't take the focus, so Space goes on ringing the bell. One that was
    // reached by Tab keeps Space for itself. If it's then disabled or removed, its keys go to this
    // div, which has to pass them on.
    <div
      on.mousedown={event.prevent_default()}
      on.keydown={if event.key == " " and not event.target_is_self { event.stop_propagation() }}
    >
      <Handlebars/>
      <Toolbar/>
      if session.is_all_corrected and viewfinder.shows_whole_sheet {
        <Stamp on.next={run(:show(:sheets))}/>
      }
    </div>
    <TitleBlock/>
    <div class="border"></div>
    if @panel == :revisions { <Schedule on.close={@panel = none}/> }
    if @panel == :sheets { <SheetChooser on.close={@panel = none}/> }
    if @panel == :help { <Help on.close={@panel = none}/> }
    <tooltips.Tooltips/>
  </main>
}

view Introduction() {
  <header class="panel">
    <h1>"It was {session.rumor.truth}"</h1>
    if not session.has_set_off and not viewfinder.shows_whole_sheet {
      <p>
        "You are a correction, on a bicycle. The lie left ten minutes ago, and the town has been "
        "redrawn wherever it was believed."
      </p>
      <p class="note for-keys">"Ride by arrow keys or by clicking. Space rings."</p>
      <p class="note for-touch">"Tap a street to ride there."</p>
    }
  </header>
}

view Toolbar() {
  <div class="tools">
    <button
      aria-label="Whole sheet"
      aria-pressed={viewfinder.shows_whole_sheet}
      on.click={run(:toggle_whole_sheet)}
    >
      <Icon name={icons.map}/><span>"Whole sheet"</span>
    </button>
    <button aria-label="Revisions" on.click={run(:show(:revisions))}>
      <Icon name={icons.triangle}/><span>"Revisions"</span>
    </button>
    <button aria-label="Other rumors" on.click={run(:show(:sheets))}>
      <Icon name={icons.messages_square}/><span>"Other rumors"</span>
    </button>
    <button
      aria-label="Mute"
      data-tip="Mute"
      aria-pressed={not bell_sound.is_on}
      on.click={bell_sound.toggle()}
    >
      <Icon name={if bell_sound.is_on { icons.volume_2 } else { icons.volume_x }}/>
    </button>
    <button aria-label="Help" data-tip="Help" on.click={run(:show(:help))}>
      <Icon name={icons.info}/>
    </button>
  </div>
}

view Help(on.close) {
  <dialog.Dialog aria-label="General notes" on.close={on.close()}>
    <h2>"General notes"</h2>
    <ol>
      <li>"Ride with the arrow keys or W, A, S and D, or click or tap where you want to go."</li>
      <li>"The bell folds nearby marvels down to actual size. Ringing is optional."</li>
      <li>"To find the truth, ride toward smaller things."</li>
      <li>"The lie waits by the largest marvel still standing. Chase it, and it will talk."</li>
      <li>"Scroll or pinch to zoom. Do not scale from this drawing."</li>
    </ol>
    <div class="for-keys"><shortcuts.Sheet commands={commands}/></div>
    <footer><button on.click={on.close()}>"Keep riding"</button></footer>
  </dialog.Dialog>
}
