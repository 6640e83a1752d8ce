// Why a search that ranks every box has missed no loop.
part of loops

spec fn Search.is_sound(self, wires: [Wire], exempt: Set<Text>) -> Bool {
  is_walk(wires, exempt, @path)
    and (every at, box in @path { @depths.get(box) == at and not @ranks.has(box) })
    and (every box, depth in @depths {
      @ranks.has(box) or (0 <= depth < @path.size and @path[depth] == box)
    })
    and (every box, rank in @ranks { rank < @ranks.size and @depths.has(box) })
    and every from: Text {
      every to: Text { @accounts_for(from, to, feeds(wires, exempt, from, to)) }
    }
}

// Each wire is yet to be followed, or leads to a box that has a rank or is further along the path.
spec fn Search.accounts_for(self, from: Text, to: Text, is_wired: Bool) -> Bool {
  is_waiting = @unexplored.get(from) is some(boxes) and boxes.has(to)
  if not is_wired { return not is_waiting }
  if @ranks.has(from) { return descends(@ranks, from, to) }
  is_waiting or @ranks.has(to) or descends(@depths, to, from)
}

spec fn Search.work_left(self) -> Int {
  2 * @unexplored.values().sum(boxes => boxes.size) + @path.size
}

spec fn descends(ranks: Map<Text, Int>, from: Text, to: Text) -> Bool {
  ranks.get(from) is some(high) and ranks.get(to) is some(low) and high > low
}

// A walk that only goes down can't end where it began.
proof fn ranks_rule_out_loops(wires: [Wire], exempt: Set<Text>, ranks: Map<Text, Int>) {
  require every wire in wires {
    exempt.has(wire.from.box)
      or exempt.has(wire.to.box)
      or descends(ranks, wire.from.box, wire.to.box)
  }

  claim not has_loop(wires, exempt)

  prove every walk: Walk { not is_loop(wires, exempt, walk) } by {
    if is_loop(wires, exempt, walk) {
      walk_descends(wires, exempt, ranks, walk.boxes, walk.boxes.size - 1)
    }
  }
}

proof fn walk_descends(
  wires: [Wire],
  exempt: Set<Text>,
  ranks: Map<Text, Int>,
  boxes: [Text],
  at: Int,
) {
  require every wire in wires {
    exempt.has(wire.from.box)
      or exempt.has(wire.to.box)
      or descends(ranks, wire.from.box, wire.to.box)
  }

  require is_walk(wires, exempt, boxes), 1 <= at < boxes.size

  claim descends(ranks, boxes[0], boxes[at])

  if at > 1 { walk_descends(wires, exempt, ranks, boxes, at - 1) }
}
