// The chalkboard, which has the player's records and says how to play.
import icons { Icon }
import storage
import widgets/dialog
import widgets/toasts
import ./game { Game }
import ./records { BestPoints, Feat, Records, salt_to_pepper, salt_to_pepper_points, showing_of }
import ./rope_kind { RopeKind }

live saved = storage.slot("records", Records {})
live saved_points = storage.slot("points", BestPoints {})

// Whether the seventh feat was earned with both ropes together, which neither rope's best shows.
live saved_shared_feat = storage.slot("salt_to_pepper", false)

pub fn best(kind: RopeKind) -> Int { @saved.value.best(kind) }
pub fn best_points(kind: RopeKind) -> Int { @saved_points.value.with_rope(kind) }

// Call this as the game goes on, to chalk up anything new.
pub fn chalk_up(game: Game) {
  showing = showing_of(game) else return
  if @saved.value.is_beaten_by(showing) {
    for feat in @saved.value.new_feats(showing) { announce(feat.label) }
    @saved.change(it => it.add(showing))
  }

  gains_feat = @saved_points.value.gains_feat(showing) and not @saved_shared_feat.value
  if @saved_points.value.is_beaten_by(showing) { @saved_points.change(it => it.add(showing)) }
  if gains_feat {
    announce(salt_to_pepper)
    if not @saved_points.value.has_feat() { @saved_shared_feat.set(true) }
  }
}

fn announce(feat: Str) {
  toasts.show("Chalked up: {feat.lower_ascii()}", kind: :success, duration: 4s)
}

data Row { key label: Text, how: Text, is_done: Bool }

live rows = rows_for(@saved.value, @saved_points.value.has_feat() or @saved_shared_feat.value)

fn rows_for(records: Records, has_salt_to_pepper: Bool) -> List<Row> {
  feats = Feat.all.map(it => Row { label: it.label, how: it.how, is_done: records.feats.has(it) })
  how = "Score {salt_to_pepper_points} points in a game of Pepper."
  feats + [Row { label: salt_to_pepper, how, is_done: has_salt_to_pepper }]
}

pub view ChalkboardButton(on.open) {
  var is_open = false

  <button
    aria-label="Chalkboard"
    data-tip="Things to try, and how to play"
    on.click={
      @is_open = true
      on.open()
    }
  >
    <Icon name={icons.list_checks}/>
    <span class="done-count">"{@rows.count(row => row.is_done)}/{@rows.size}"</span>
  </button>
  if @is_open {
    <dialog.Dialog class="chalkboard" aria-label="Things to try" on.close={@is_open = false}>
      <div class="writing"><Chalkboard/></div>
      <button class="primary" on.click={@is_open = false}>"Back to the ropes"</button>
    </dialog.Dialog>
  }
}

view Chalkboard() {
  // The focus starts here, so that the arrow keys scroll the writing.
  <h2 tabindex="-1" autofocus>"Things to try"</h2>
  <p>
    "Draw circles anywhere in the yard, or tap ← and → to a beat. Your other hand mirrors you, and "
    "your partner follows the pull. The jumper waits for three steady turns and a clear gap. "
    "You can stop for a rest: the turners keep the ropes going while she hops out with her count."
  </p>
  <p>
    "In Pepper the pace is called, and rises every 12 points: salt, mustard, vinegar, pepper, and "
    "with light cord, chili and red hot. Circle along with the mark, or tap on each pulse. Each jump "
    "at the called pace is a point. Hopping out keeps your points, and a touch loses them."
  </p>
  <p>
    "You can change ropes and carry on with your count and points. Each rope's bests take only its "
    "own jumps."
  </p>
  <ul>
    for feat in @rows {
      <li class.done={feat.is_done}>
        <Icon name={if feat.is_done { icons.square_check_big } else { icons.square }}/>
        <div>
          <strong>{feat.label}</strong>
          if feat.is_done { <span class="sr-only">", done"</span> }
          <small>{feat.how}</small>
        </div>
      </li>
    }
  </ul>
  <p class="bests">
    "Your best is {best(:heavy)} with heavy rope, and {best(:light)} with light cord."
  </p>
  <p class="best-points">
    "Your best points are {best_points(:heavy)} with heavy rope, and "
    "{best_points(:light)} with light cord."
  </p>
}
