// Everything that moves in the yard: the player's hands, both ropes and the jumper.
import ./contact { keep_out_of_jumper, keep_ropes_apart, keep_short_of_waiting_places }
import ./hand { Hand }
import ./material { Loops, Material }
import ../rules/memory { ticks_per_second }
import ../rules/moves
import ./rhythm { Rhythm }
import ./rope { Rope, Slap, Swing }
import ./shape { Shape, Shapes }
import ../rules/skipping { Skipping }
import ./tangles { Tangles }
import ./vector { Vec2 }

pub const tick_seconds = 1.0 / F64(ticks_per_second)

// The ropes need shorter steps than the rules do, or they'd stretch.
const steps_per_tick = 4
const step_seconds = tick_seconds / F64(steps_per_tick)

// Half the distance between a turner's two hands.
const lane = 0.16

// A rope's belly trails the hand that turns it by this many radians.
const trail = 0.35

// Anything softer than this, in meters a second, is a rope lying down and not a slap.
const softest_slap = 1.0

pub type Yard {
  pub readonly hand: Hand = Hand(),
  pub readonly first: Rope,
  pub readonly second: Rope,
  pub readonly skipping: Skipping = Skipping(),

  // Whether a rope bounced off the jumper at any step of the last tick.
  pub readonly is_jumper_hit: Bool = false,

  // Whether the hand's pace calls for more loops than one.
  pub readonly is_hurried: Bool = false,

  // Whether the player had stopped their hand, at the last tick.
  pub readonly is_stopped: Bool = false,
  loops: Loops = 1,
  rhythm: Rhythm = Rhythm(),
  shapes: Shapes = Shapes(),
  tangles: Tangles = Tangles(),
}
  // The turners never swing for more than one loop while she's between them.
  claim if @skipping.jumper.doing.is_in_play() { @loops == 1 }

pub fn Yard.new(material: Material) -> Yard {
  claim result.skipping.is_new() and result.is_made_of(material)

  Yard { first: Rope(material, -lane), second: Rope(material, lane) }
}

// Everything but the jumper and her count is as in a new yard.
pub fn Yard.change_ropes(edit self, material: Material) {
  proved require @skipping.jumper.doing == :waiting
  claim @skipping.carries_on_from(old @skipping) and @is_made_of(material)
  claim @shape() == :slack

  @skipping.change_ropes()
  self = Yard { ..Yard(material), skipping: @skipping }
}

pub fn Yard.material(self) -> Material { @first.material }
pub fn Yard.shape(self) -> Shape { @shapes.current() }

pub spec fn Yard.is_made_of(self, material: Material) -> Bool {
  identical(@first.material, material) and identical(@second.material, material)
}

// The rules have run just once since `before`, on the ropes as they now are. They were shown all
// that's within 15 cm of the middle, which is as far as the jumper reaches.
pub spec fn Yard.follows(self, before: Yard) -> Bool {
  identical(
    @skipping,
    before.skipping.after(
      @first.outline(0.15),
      @second.outline(0.15),
      @is_jumper_hit,
      @is_hurried,
      @is_stopped,
    ),
  )
}

// Moves everything on by one tick, with the player's hand making for `aim`. If they have stopped
// while she's between the ropes, the turners carry the swing on instead.
pub fn Yard.tick(edit self, aim: Vec2, is_stopped: Bool = false) -> List<Slap> {
  claim @follows(old self) and @is_stopped == is_stopped
  claim before Hand.follow(_, goal, _) {
    identical(goal, aim) or (is_stopped and old @skipping.jumper.doing.is_in_play())
  }

  // Ropes never come to be called a tangle while the hand is stopped.
  claim if is_stopped and @shape() == :tangle { old @shape() == :tangle }

  claim @is_jumper_hit == (keep_out_of_jumper returned true)
  claim @is_hurried == (old @material().loops_at(old @hand.loops_tempo, old @loops) > 1)

  // The turners nurse a hurried arch along until she's out of it, and only then does it break.
  loops = @material().loops_at(@hand.loops_tempo, @loops)
  @is_hurried = loops > 1
  if not @skipping.jumper.doing.is_in_play() { @loops = loops }

  @is_stopped = is_stopped
  goal = @carry_or_follow(aim)
  @is_jumper_hit = false
  var slaps = List<Slap>()
  for _ in 0..steps_per_tick { slaps.extend(@step_ropes(goal)) }

  is_caught = @skipping.jumper.doing.is_caught()
  @tangles.tick(@hand, is_stopped, is_caught, @shapes, tick_seconds)
  @shapes.measure(@first, @second, @tangles.can_form(is_caught, @shapes), tick_seconds)

  half_depth = F64(moves.half_width) / 1000.0
  @skipping.tick(
    @first.outline(half_depth),
    @second.outline(half_depth),
    is_hit: @is_jumper_hit,
    is_hurried: @is_hurried,
    is_stopped: is_stopped,
  )
  slaps
}

// Where the hand goes. From a stop until she's out, the turners keep time to the last steady turn,
// so that they can take it up again if the hand only twitches.
fn Yard.carry_or_follow(edit self, aim: Vec2) -> Vec2 {
  jumper = @skipping.jumper
  turn = if @is_stopped or jumper.has_seen_stop { jumper.doing.turn() } else { none }
  carried = @rhythm.keep_time(aim, turn) else return aim
  if @is_stopped { carried } else { aim }
}

// The second hand mirrors the first, going down as it goes up. So the ropes turn opposite ways, and
// one is overhead when the other is on the ground.
fn Yard.step_ropes(edit self, aim: Vec2) -> List<Slap> {
  @hand.follow(aim, step_seconds)
  swing = @swing()
  @first.fly(@hand.offset, swing, step_seconds)
  @second.fly(
    Vec2 { ..@hand.offset, y: -@hand.offset.y },
    Swing { ..swing, angle: -swing.angle, spin: -swing.spin },
    step_seconds,
  )

  @collide()
  [@first.settle(step_seconds), @second.settle(step_seconds)]
    .filter_map(slap => slap)
    .filter(slap => slap.speed > softest_slap)
}

fn Yard.collide(edit self) {
  if not @tangles.are_shaken_out(@hand, @shapes) { keep_ropes_apart(edit @first, edit @second) }
  keep_short_of_waiting_places(edit @first)
  keep_short_of_waiting_places(edit @second)

  // As she walks off she steps over the ropes, and doesn't drag them with her.
  if @skipping.jumper.doing is :walking_off(_) { return }
  body = @skipping.jumper.body()
  if keep_out_of_jumper(edit @first, body) { @is_jumper_hit = true }
  if keep_out_of_jumper(edit @second, body) { @is_jumper_hit = true }
}

fn Yard.swing(self) -> Swing {
  // The turners let the ropes drop while the jumper is caught in them.
  if @skipping.jumper.doing is :tripped | :walking_off(_) { return Swing {} }
  spin = @hand.swing_spin()
  angle = @hand.offset.angle() - trail * spin.sign()
  Swing { angle, spin, loops: @loops, effort: @hand.effort() }
}
