// The page: the yard with its count, and a bar of controls below.
import icons { Icon }
import widgets/toasts
import widgets/tooltips
import ./caller { Caller }
import ./chalkboard { ChalkboardButton }
import ./game { Mode }
import ./gauge { Gauge }
import ./play
import ./rhyme { place_after }
import ./rope_kind { RopeKind }
import ./rules/pepper { Call }
import ./sound
import ./stage { Stage }

// Whatever the player does, the records are only saved by chalking up a game.
claim never uses Storage.set except [chalkboard.chalk_up]

fn press_key(event: KeyEvent) {
  if event.key is not "ArrowLeft" | "ArrowRight" or event.alt or event.ctrl or event.meta { return }
  event.prevent_default()
  if not event.repeat { play.tap() }
}

view Page() {
  <main class="dark playing-{play.mode.name}" on.keydown={press_key(event)}>
    <Stage>
      <h1>"Turning the " <span>"Long Ropes"</span></h1>
      <Score/>
      if play.call is some(call) { <Caller call={call}/> } else { <Rhyme/> }
      <div class="hint-room"><Hint/></div>
      <p class="sr-only remark" role="status">{play.remark.words}</p>
      <p class="sr-only announcement" aria-live="assertive" aria-atomic="true">
        if play.call is some(call) { "{call.label}: {call.pace_in_words()}" }
      </p>
    </Stage>
    <div class="bar">
      <div class="choices"><ModeChoice/><RopeChoice/></div>
      <Gauge/>
      <div class="actions">
        <ChalkboardButton on.open={play.stop_hand()}/><SoundButton/><DemoButton/>
      </div>
    </div>
    <toasts.ToastList/>
    <tooltips.Tooltips popup_class="tip"/>
  </main>
}

view Score() {
  <div class="score">
    // The key restarts the number's animation with each jump.
    <strong class="count" key={play.count}>{play.count}</strong>
    <span>
      if play.count == 1 { "jump" } else { "jumps" }
    </span>
    <small class="best">
      if play.is_demo { "Demonstration" } else { "Your best: {chalkboard.best(play.rope_kind)}" }
    </small>
  </div>
}

view Rhyme() {
  if place_after(play.count) is some(place) {
    <p class="rhyme">
      for beat, words in place.line.beats() key beat {
        <span class.sung={beat <= place.beat} class.now={beat == place.beat}>{words}</span>
      }
    </p>
  }
}

fn hint_for(call: Call?, is_demo: Bool) -> Text {
  match (call, is_demo) {
    (none, true) => "Draw circles to take the ropes"
    (none, false) => "Your turn: draw circles, about one a second"
    (some(it), true) => "{it.pace_in_words()}. Draw circles to take the ropes"
    (some(it), false) => "Your turn: draw circles, at {it.pace_in_words()}"
  }
}

view Hint() {
  if play.has_hint {
    <p class="hint">
      // In Pepper this dot would be a second beat, at the wrong pace.
      if play.call is none { <span class="orbit"></span> }
      <span>
        <strong>{hint_for(play.call, play.is_demo)}</strong>
        <small class="keys">"Anywhere in the yard. Or tap ← and → to a steady beat."</small>
      </span>
    </p>
  }
}

view ModeChoice() {
  <div class="segmented" role="group" aria-label="Game">
    for mode in Mode.all {
      <button aria-pressed={mode == play.mode} on.click={play.choose_mode(mode)}>
        {mode.label}
      </button>
    }
  </div>
}

view RopeChoice() {
  <div class="segmented" role="group" aria-label="Rope">
    for kind in RopeKind.all {
      <button aria-pressed={kind == play.chosen_rope} on.click={play.choose_rope(kind)}>
        {kind.label}
      </button>
    }
  </div>
}

view SoundButton() {
  <button
    class="icon"
    aria-label="Sound"
    data-tip="Sound"
    aria-pressed={sound.is_on}
    on.click={sound.toggle()}
  >
    <Icon name={if sound.is_on { icons.volume_2 } else { icons.volume_x }}/>
  </button>
}

view DemoButton() {
  <button class="demo" class.primary={play.is_demo} on.click={play.set_demo(not play.is_demo)}>
    if play.is_demo {
      <Icon name={icons.hand}/>
      "Take the ropes"
    } else {
      <Icon name={icons.eye}/>
      "Show me"
    }
  </button>
}
