// The tempo gauge, which shows where each shape of rope begins, and which paces score in Pepper. In
// a demonstration of Rhyme it's also the slider that sets the pace.
import ./play
import ./rules/memory { slowest_turn, ticks_per_second }
import ./rules/pepper { pace_tolerance }

// The gauge runs from zero to this many tenths of a turn a second.
const top_tenths = 38

fn percent_at(tempo: F64) -> F64 { min(tempo * 1000.0 / F64(top_tenths), 100.0) }

pub view Gauge() {
  live material = play.rope_kind.material()
  live arch_from = percent_at(F64(ticks_per_second) / F64(slowest_turn))
  live double_from = percent_at(@material.two_loops)
  live triple_from = percent_at(@material.three_loops)

  <div class="gauge">
    <p class="reading">
      <strong class="shape">{play.shape.label}</strong>
      <span class="tempo">"{play.needle.to_fixed(1)} turns a second"</span>
    </p>
    <div class="track">
      <span class="zone slow" style.width="{@arch_from}%">"slow"</span>
      <span class="zone arch" style.width="{@double_from - @arch_from}%">"she'll jump"</span>
      <span class="zone double" style.width="{@triple_from - @double_from}%">"2 loops"</span>
      <span class="zone triple" style.width="{100.0 - @triple_from}%">"3 loops"</span>
      if play.call is some(call) {
        <span
          class="scoring"
          style.left="{percent_at(F64(call.pace - pace_tolerance) / 100.0)}%"
          style.width="{percent_at(F64(2 * pace_tolerance) / 100.0)}%"
        >
          <span>"scores"</span>
        </span>
      }
      <span class="needle" style.left="{percent_at(play.needle)}%"></span>
      if play.is_demo and play.mode == :rhyme {
        // The arrow keys belong to the slider while it has the focus.
        <input
          type="range"
          aria-label="Pace of the demonstration"
          aria-valuetext="{(F64(play.demo_tenths) / 10.0).to_fixed(1)} turns a second"
          min="0"
          max={top_tenths}
          value={play.demo_tenths}
          on.input={play.set_demo_tenths(value)}
          on.keydown={event.stop_propagation()}
        />
      }
    </div>
  </div>
}
