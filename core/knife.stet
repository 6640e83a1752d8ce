// Collects the wires that a stroke crosses. None is cut until the stroke ends.
import ./circuit { Circuit }
import ./geometry { Point, Segment }
import ./layout { Layout }
import ./outcome { Preview }
import ./subset_proof { fewer_wires_are_allowed }
import ./wires { Batch, Wire }

pub type Stroke { points: List<Point>, crossed: Set<Wire> = Set() }
  claim not @points.is_empty()

pub fn Stroke.new(start: Point) -> Stroke {
  claim result.crossed.is_empty() and identical(result.points, [start])

  Stroke { points: [start] }
}

// The whole line from the last point counts, so a fast stroke misses nothing between two events.
pub fn Stroke.extend(edit self, wires: [Wire], layout: Layout, to: Point) {
  proved require layout.has_ends_of(wires)

  spec line = Segment { start: old @points[@points.size - 1], end: to }

  claim identical(@points, old @points + [to])
  claim every wire: Wire {
    @crossed.has(wire)
      == ((old @crossed).has(wire) or (wires.has(wire) and layout.curve(wire).crosses(line)))
  }

  step = Segment { start: @points.last() else never, end: to }
  for wire in wires {
    if layout.curve(wire).crosses(step) { @crossed.add(wire) }
  }

  @points.push(to)
}

pub fn Stroke.preview(self, circuit: Circuit) -> Preview {
  claim result.target is none and circuit.accepts(result.outcome.batch())
  claim result.outcome is :abandoned | :cut(_) and result.outcome.batch().added.is_empty()
  claim every wire in circuit.wires {
    result.outcome.batch().removed.has(wire) == @crossed.has(wire)
  }

  removed = circuit.wires.filter(wire => @crossed.has(wire))
  proof fewer_wires_are_allowed(circuit.rules, circuit.wires, removed)
  Preview {
    outcome: if removed.is_empty() { :abandoned } else { :cut(Batch { removed }) },
    lifted: removed,
    stroke: @points,
  }
}
