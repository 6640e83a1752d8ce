// What the caller is told about a gesture, while it goes on and when it ends.
import ./geometry { Curve, Point }
import ./wires { Batch, PortId, Refusal, Wire }

// Where a box's corner was, and where it is now.
pub data Move { box: Text, from: Point, to: Point }

pub type Outcome =
  // No gesture ended.
  | nothing
  // A gesture ended and left everything as it was before the press.
  | abandoned
  // The wires in hand were dropped on a port that can't take them, so nothing changed.
  | refused(Refusal)
  // The wires in hand were dropped on a port that was lit, and displaced nothing.
  | connected(Batch)
  // The wires in hand took the place of a port's oldest wires, which the batch removes after them.
  | replaced(Batch)
  // The wires in hand traded places with all of a port's wires, which the batch lists after them.
  | swapped(Batch)
  // The wires in hand were dropped on the port that they came from, and it was lit.
  | put_back
  // A box was dragged, and wasn't offered to any wire.
  | moved(Move)
  // A box was dropped on a wire, which now runs through it.
  | spliced(Move, Batch)
  // A box was dropped on a wire that can't run through it. The box moved, and the wire is as it
  // was.
  | not_spliced(Move, Refusal)
  // A stroke crossed at least one wire.
  | cut(Batch)

// The changes to the wires, which the editor has already made. It's empty if there were none.
pub fn Outcome.batch(self) -> Batch {
  // What's claimed of this batch then holds for the one that a caller gets by matching.
  claim if self is :connected(own) | :replaced(own) | :swapped(own) | :spliced(_, own) | :cut(own) {
    result == own
  }

  match self {
    :connected(batch) | :replaced(batch) | :swapped(batch) | :spliced(_, batch) | :cut(batch) =>
      batch
    :nothing | :abandoned | :refused(_) | :put_back | :moved(_) | :not_spliced(_, _) => Batch {}
  }
}

// What to draw over the boxes and wires.
pub data Preview {
  // What letting go now would do.
  outcome: Outcome = :nothing,
  // Wires that aren't connected yet.
  loose: List<Curve> = [],
  // Wires to hide or dim. They're still connected, and will stay so if the gesture is abandoned.
  lifted: List<Wire> = [],
  // The port that the loose wires would be dropped on, whether or not it's lit.
  target: PortId? = none,
  // The path of the knife so far.
  stroke: List<Point> = [],
}

pub spec fn Outcome.is_accepted_drop(self) -> Bool {
  self is :connected(_) | :replaced(_) | :swapped(_) | :put_back
}

pub spec fn Outcome.move(self) -> Move? {
  if self is :moved(move) | :spliced(move, _) | :not_spliced(move, _) { move } else { none }
}
