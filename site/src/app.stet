import site
import ./drawing { Drawing }
import ./steering

const config = site.Config { base: "./" }

view Page() {
  <main class="dark" on.keydown={steering.press(event)} on.keyup={steering.release(event.code)}>
    <Drawing/>
  </main>
}
