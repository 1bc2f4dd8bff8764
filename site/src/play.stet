// The page's state, and everything that the player can do to it.
import ./chalkboard
import ./controls/controls { Controls }
import ./game { Game, Mode }
import ./physics/vector { Vec2 }
import ./rope_kind { RopeKind }
import ./rules/pepper { Call }
import ./sound

// The page opens on a demonstration, unless the player would rather that things kept still.
pub var game = Game(:heavy, not Window.matches_media("(prefers-reduced-motion: reduce)"))
pub var input = Controls()

// The demonstration's pace, in tenths of a turn a second.
pub var demo_tenths = 11

// The pointer that's held down, if one is. Any other fingers are ignored until it lifts.
var held_pointer: Int? = none

pub live is_demo = @game.is_demo
pub live count = @game.count()
pub live rope_kind = @game.rope_kind
pub live chosen_rope = @game.chosen_rope
pub live mode = @game.mode
pub live shape = @game.yard.shape()
pub live needle = @game.effects.needle.round_to(2)
pub live remark = @game.effects.remark
live is_idle = @needle < 0.4 and not @game.yard.skipping.jumper.doing.is_in_play()
pub live has_hint = @is_demo or @is_idle

// There's only a call in Pepper.
pub live call: Call? = if @mode == :pepper { @game.pepper.call() } else { none }
pub live is_call_new = @game.beat.is_rising()
pub live points = @game.pepper.points
pub live advice = @game.pepper.advice

pub fn advance(seconds: F64) {
  cues = @game.advance(edit @input, F64(@demo_tenths) / 10.0, seconds)
  sound.perform(cues, @game.yard.first.top_speed(), @game.yard.material().weight)
  chalkboard.chalk_up(@game)
}

pub fn set_demo(is_wanted: Bool) {
  if is_wanted == @game.is_demo { return }
  @game = Game(@game.chosen_rope, is_wanted, mode: @game.mode)
  @input.circling.forget_turns()
}

pub fn set_demo_tenths(tenths: Int) { @demo_tenths = tenths }

pub fn choose_rope(kind: RopeKind) {
  if not @game.is_demo {
    @game.choose_rope(edit @input, kind)
  } else if kind != @game.rope_kind {
    @game = Game(kind, true, mode: @game.mode)
  }
}

pub fn choose_mode(wanted: Mode) {
  if wanted != @game.mode { @game = Game(@game.chosen_rope, @game.is_demo, mode: wanted) }
}

pub fn press(event: PointerEvent) {
  if @held_pointer is not none or event.button != 0 { return }
  @held_pointer = event.id
  set_demo(false)
  move(event)
}

// A mouse needn't be held down, and takes over from the demonstration once it has gone round.
pub fn move(event: PointerEvent) {
  if @held_pointer != event.id and (event.touch or @held_pointer is not none) { return }
  @input.circling.move_to(Vec2 { x: event.x, y: event.y })
  if @input.circling.has_gone_round() { set_demo(false) }
}

// A mouse goes on turning the ropes when its button comes up.
pub fn release(event: PointerEvent) {
  if event.touch { leave(event) } else if @held_pointer == event.id { @held_pointer = none }
}

pub fn leave(event: PointerEvent) {
  if (@held_pointer else event.id) != event.id { return }
  @held_pointer = none
  @input.circling.lift()
}

pub fn stop_hand() { @input.stop() }

pub fn tap() {
  set_demo(false)
  @input.tapping.tap()
}
