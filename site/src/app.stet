// The page: the yard with its count, and a bar of controls below.
import icons { Icon }
import ./play
import ./stage { Stage }

fn press_key(event: KeyEvent) {
  if event.key is not "ArrowLeft" | "ArrowRight" or event.alt or event.ctrl or event.meta { return }
  event.prevent_default()
  if not event.repeat { play.tap() }
}

view Page() {
  <main class="dark" on.keydown={press_key(event)}>
    <Stage>
      <h1>"Turning the Long Ropes"</h1>
      <p class="count">{play.count}</p>
    </Stage>
    <div class="bar">
      <button class="primary" on.click={play.set_demo(not play.is_demo)}>
        if play.is_demo {
          <Icon name={icons.hand}/>"Take the ropes"
        } else {
          <Icon name={icons.eye}/>"Show me"
        }
      </button>
    </div>
  </main>
}
