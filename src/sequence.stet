// The folded form of a routine, which knows where each of its items starts.
import ./errors { Reason }

// A point in a routine, as the steps and the time that come before it.
pub data Offset { steps: Int = 0, micros: i128 = 0 }

// A step as it's written.
pub data Action { name: Text, micros: i128 }

pub type Sequence {
  items: List<Action> = [],
  // Where each item starts, and then where the last one ends.
  starts: List<Offset> = [Offset {}],
}

pub fn Sequence.new() -> Sequence { Sequence {} }

pub fn Sequence.end(self) -> Offset { @starts[@items.size] }

pub fn Sequence.add_step(edit self, take action: Action) fails Reason {
  start = @end()
  micros = start.micros.checked_add(action.micros) else fail :too_long
  @items.push(action)
  @starts.push(Offset { steps: start.steps + 1, micros })
}

// What a lookup asks for.
pub type Target = position(Int) | micros(Int)

pub fn Target.has_reached(self, offset: Offset) -> Bool {
  match self {
    :position(position) => offset.steps <= position
    :micros(micros) => offset.micros <= micros
  }
}

pub data Found { name: Text, micros: i128, start: Offset }

// Returns the step whose start the target has reached, and whose end it hasn't.
pub fn Sequence.find(self, target: Target) -> Found? {
  if not target.has_reached(Offset {}) or target.has_reached(@end()) { return none }

  index = @starts.partition_point(start => target.has_reached(start)) - 1
  Found { name: @items[index].name, micros: @items[index].micros, start: @starts[index] }
}
