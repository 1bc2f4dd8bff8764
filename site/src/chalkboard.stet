// The chalkboard, which has the player's records and says how to play.
import icons { Icon }
import widgets/dialog
import widgets/toasts
import ./game { Game }
import ./records { Feat, showing_of }
import ./rope_kind { RopeKind }
import ./saving

pub fn best(kind: RopeKind) -> Int { saving.records.counts.with_rope(kind) }
pub fn best_points(kind: RopeKind) -> Int { saving.records.points.with_rope(kind) }
fn is_done(feat: Feat) -> Bool { saving.records.feats.has(feat) }

// Call this as the game goes on, to chalk up anything new.
pub fn chalk_up(game: Game) {
  showing = showing_of(game) else return
  if not saving.records.is_beaten_by(showing) { return }
  for feat in saving.records.new_feats(showing) {
    toasts.show("Chalked up: {feat.label.lower_ascii()}", kind: :success, duration: 4s)
  }

  saving.add(showing)
}

pub view ChalkboardButton(on.open) {
  var is_open = false

  <button
    aria-label="Chalkboard"
    data-tip="Things to try, and how to play"
    on.click={
      @is_open = true
      on.open()
    }
  >
    <Icon name={icons.list_checks}/>
    <span class="done-count">"{Feat.all.count(is_done)}/{Feat.all.size}"</span>
  </button>
  if @is_open {
    <dialog.Dialog class="chalkboard" aria-label="Things to try" on.close={@is_open = false}>
      <div class="writing"><Chalkboard/></div>
      <button class="primary" on.click={@is_open = false}>"Back to the ropes"</button>
    </dialog.Dialog>
  }
}

view Chalkboard() {
  // The focus starts here, so that the arrow keys scroll the writing.
  <h2 tabindex="-1" autofocus>"Things to try"</h2>
  <p>
    "Draw circles anywhere in the yard, or tap ← and → to a beat. Your other hand mirrors you, and "
    "your partner follows the pull. The jumper waits for three steady turns and a clear gap. "
    "You can stop for a rest: the turners keep the ropes going while she hops out with her count."
  </p>
  <p>
    "In Pepper the pace is called, and rises every 12 points: salt, mustard, vinegar, pepper, and "
    "with light cord, chili and red hot. Circle along with the mark, or tap on each pulse. Each jump "
    "at the called pace is a point. Hopping out keeps your points, and a touch loses them."
  </p>
  <p>
    "You can change ropes and carry on with your count and points. Each rope's bests take only its "
    "own jumps."
  </p>
  <ul>
    for feat in Feat.all {
      <li class.done={is_done(feat)}>
        <Icon name={if is_done(feat) { icons.square_check_big } else { icons.square }}/>
        <div>
          <strong>{feat.label}</strong>
          if is_done(feat) { <span class="sr-only">", done"</span> }
          <small>{feat.how}</small>
        </div>
      </li>
    }
  </ul>
  <p class="bests">
    "Your best is {best(:heavy)} with heavy rope, and {best(:light)} with light cord."
  </p>
  <p class="best-points">
    "Your best points are {best_points(:heavy)} with heavy rope, and "
    "{best_points(:light)} with light cord."
  </p>
}
