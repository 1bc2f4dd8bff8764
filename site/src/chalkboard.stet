// The chalkboard, which has the player's records and says how to play.
import icons { Icon }
import storage
import widgets/dialog
import widgets/toasts
import ./game { Game }
import ./records { Feat, Records, showing_of }
import ./rope_kind { RopeKind }

live saved = storage.slot("records", Records {})

pub fn best(kind: RopeKind) -> Int { @saved.value.best(kind) }

// Call this as the game goes on, to chalk up anything new.
pub fn chalk_up(game: Game) {
  showing = showing_of(game) else return
  if not @saved.value.is_beaten_by(showing) { return }
  for feat in @saved.value.new_feats(showing) {
    toasts.show("Chalked up: {feat.label.lower_ascii()}", kind: :success, duration: 4s)
  }

  @saved.change(it => it.add(showing))
}

pub view ChalkboardButton(on.open) {
  var is_open = false
  live done = Feat.all.count(feat => @saved.value.feats.has(feat))

  <button
    aria-label="Chalkboard"
    data-tip="Things to try, and how to play"
    on.click={
      @is_open = true
      on.open()
    }
  >
    <Icon name={icons.list_checks}/>
    <span class="done-count">"{@done}/{Feat.all.size}"</span>
  </button>
  if @is_open {
    <dialog.Dialog class="chalkboard" aria-label="Things to try" on.close={@is_open = false}>
      <Chalkboard/>
      <button class="primary" on.click={@is_open = false}>"Back to the ropes"</button>
    </dialog.Dialog>
  }
}

view Chalkboard() {
  // The focus starts here, so that a small screen doesn't scroll down to the button.
  <h2 tabindex="-1" autofocus>"Things to try"</h2>
  <p>
    "Draw circles anywhere in the yard, or tap ← and → to a beat. Your other hand mirrors you, and "
    "your partner follows the pull. The jumper waits for three steady turns and a clear gap. "
    "You can stop for a rest: the turners keep the ropes going while she hops out with her count."
  </p>
  <ul>
    for feat in Feat.all {
      is_done = @saved.value.feats.has(feat)
      <li class.done={is_done}>
        <Icon name={if is_done { icons.square_check_big } else { icons.square }}/>
        <div>
          <strong>{feat.label}</strong>
          if is_done { <span class="sr-only">", done"</span> }
          <small>{feat.how}</small>
        </div>
      </li>
    }
  </ul>
  <p class="bests">
    "Your best is {best(:heavy)} with heavy rope, and {best(:light)} with light cord."
  </p>
}
