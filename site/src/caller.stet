// What takes the rhyme's place in Pepper: the beat, the call and the points.
import ./chalkboard
import ./physics/vector { Vec2 }
import ./play
import ./rules/pepper { Call }

// Each call is hotter than the last.
table color_of(call: Call) -> Literal {
  :salt    => "#fff3e0"
  :mustard => "#ffe066"
  :vinegar => "#ffb02e"
  :pepper  => "#ff8f5a"
  :chili   => "#ff7b7b"
  :red_hot => "#ff6b9a"
}

pub view Caller(call: Call) {
  // While a call is new, the yard's edges glow too, for a player who's watching the jumper.
  <div class.new={play.is_call_new} style.color={color_of(call)}>
    <div class="glow"></div>
    <div class="caller">
      <BeatDial/>
      <p>
        <strong class="call">{call.label}</strong>
        if play.advice is some(advice) {
          // The key restarts the word's animation with each jump.
          <span class="advice {advice.name}" key={play.count}>{advice.word}</span>
        }
      </p>
      <p>
        <strong class="points">{play.points.with_noun("point", "points")}</strong>
        <span class="to-beat">"Best: {chalkboard.best_points(play.rope_kind)}"</span>
      </p>
    </div>
  </div>
}

view BeatDial() {
  live mark = Vec2.at_angle(play.game.beat.angle()) * 38.0

  <svg class="beat" viewBox="-50 -50 100 100" role="img" aria-label="The beat">
    <circle class="ring" r="38"/>
    <circle class="pulse" r={6.0 + 22.0 * play.game.beat.pulse()}/>
    <circle class="mark" cx={@mark.x} cy={@mark.y} r="11"/>
  </svg>
}
