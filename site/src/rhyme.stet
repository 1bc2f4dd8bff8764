// The skipping rhyme, which moves on by one beat with each jump. She does what each line says.

pub const beats_per_line = 4

pub table Line     | third_beat: Str | last_beat: Str {
  turn_around      | "turn a"        | "round"
  touch_the_ground | "touch the "    | "ground"
  reach_up_high    | "reach up "     | "high"
  try_to_fly       | "try to "       | "fly"
  pat_your_head    | "pat your "     | "head"
  go_to_bed        | "go to "        | "bed"
}

pub const rhyme_length = beats_per_line * Line.all.size

pub fn Line.beats(self) -> List<Text> { ["Teddy bear, ", "teddy bear, ", @third_beat, @last_beat] }

// `beat` counts from zero.
pub data Place { line: Line, beat: Int }

// Where the rhyme has got to after this many jumps. At its end it starts again.
pub fn place_after(jumps: Int) -> Place? {
  if jumps < 1 { return none }
  beat = (jumps - 1) % rhyme_length
  Place { line: Line.all[beat / beats_per_line], beat: beat % beats_per_line }
}

// She acts a line out while its second half is sung.
pub fn Place.action(self) -> Line? {
  if @beat >= 2 { @line } else { none }
}

// The playground chant for this beat, a note to a syllable, in semitones above its key. Every
// second line comes to rest on the key note.
pub fn Place.notes(self) -> List<Int> {
  is_answer = Int(@line) % 2 == 1
  match @beat {
    0 | 1 => [7, 7, 4]
    2 => if is_answer { [4, 2] } else { [7, 9] }
    else => if is_answer { [0] } else { [7] }
  }
}

expect place_after(0) is none
expect place_after(1) == Place { line: :turn_around, beat: 0 }
expect place_after(8) == Place { line: :touch_the_ground, beat: 3 }
expect place_after(24) == Place { line: :go_to_bed, beat: 3 }
expect place_after(25) == place_after(1)
