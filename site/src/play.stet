// The page's state, and everything that the player can do to it.
import ./controls/controls { Controls }
import ./game { Game }
import ./physics/material { heavy_rope }
import ./physics/vector { Vec2 }

// The page opens on a demonstration, unless the player would rather that things kept still.
pub var game = Game(heavy_rope, not Window.matches_media("(prefers-reduced-motion: reduce)"))
pub var input = Controls()
pub var demo_tempo = 1.1

// The pointer that's held down, if one is. Any other fingers are ignored until it lifts.
var held_pointer: Int? = none

pub live is_demo = @game.is_demo
pub live count = @game.count()

pub fn advance(seconds: F64) { @game.advance(edit @input, @demo_tempo, seconds) }

pub fn set_demo(is_wanted: Bool) {
  if is_wanted == @game.is_demo { return }
  @game = Game(@game.yard.material(), is_wanted)
  @input.circling.forget_turns()
}

pub fn press(event: PointerEvent) {
  if @held_pointer is not none or event.button != 0 { return }
  @held_pointer = event.id
  set_demo(false)
  move(event)
}

// A mouse needn't be held down, and takes over from the demonstration once it has gone round.
pub fn move(event: PointerEvent) {
  if @held_pointer != event.id and (event.touch or @held_pointer is not none) { return }
  @input.circling.move_to(Vec2 { x: event.x, y: event.y })
  if @input.circling.has_gone_round() { set_demo(false) }
}

pub fn release(event: PointerEvent) {
  if (@held_pointer else event.id) != event.id { return }
  @held_pointer = none
  @input.circling.lift()
}

pub fn tap() {
  set_demo(false)
  @input.tapping.tap()
}
