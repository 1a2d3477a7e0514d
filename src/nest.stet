// The repeats around the place that the parser has reached.
import ./sequence { RoundCount, Sequence }

// What comes before a repeat's bracket, as in "3x set".
pub data Heading { given_name: Str?, rounds: RoundCount, is_timed: Bool }

pub fn Heading.name(self) -> Str { @given_name else "round" }

// The outermost repeat comes first, so a repeat's index is its depth.
pub data Nest { repeats: List<Heading> = [] }

// The nest just inside a repeat that begins here.
pub fn Nest.inside(self, heading: Heading) -> Nest { Nest { repeats: @repeats + [heading] } }

// Whether one of these repeats is timed, and is inside the one at `depth`.
pub fn Nest.has_timed_inside(self, depth: Size) -> Bool {
  @repeats.last_items(max(@repeats.size - depth - 1, 0)).any(repeat => repeat.is_timed)
}

// An empty sequence for the items that are written here.
pub fn Nest.new_sequence(self) -> Sequence {
  claim @is_around(result)

  nearest_timed = @repeats.find_last_where(repeat => repeat.is_timed)
  Sequence.new(@repeats.map(repeat => Int(repeat.rounds)), fixed_depth: nearest_timed else 0)
}

// Whether a sequence was made for the items that are written here.
pub spec fn Nest.is_around(self, sequence: Sequence) -> Bool {
  sequence.round_counts == @repeats.map(repeat => Int(repeat.rounds))
    and sequence.fixed_depth == (@repeats.find_last_where(repeat => repeat.is_timed) else 0)
}
