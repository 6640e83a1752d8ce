# Notes
README.md explains the terms that are used here.

## Rules that must always hold
1. In every drop mode, a port lights up exactly when dropping there would be accepted. No drop plugs a
   wire into a dark port, and a covered port is always dark. A drop on a lit port's center is accepted,
   by it or another lit port at that point, however the boxes overlap.
2. No gesture or other change breaks a type rule or a connection limit, or makes a forbidden loop.
3. The wires change only by the batch that the caller is given, and that's the one the preview showed.
4. An abandoned or refused rewire leaves the original, and a bundle moves whole or not at all.
5. A replace displaces only the target's oldest wires, and no more than it must. A swap loses no wire,
   and happens whole or not at all.
6. A gesture moves only the box that was pressed, and an abandoned drag puts it back.
7. A splice replaces one wire with two, or changes nothing. A box that has wires is never spliced into a
   wire that it touched when its drag began.
8. A dissolve removes only that box and its wires, and adds only wires from its source to inputs that it
   fed. Splicing in a box that has no wires, and then dissolving it, gives back the wire that was there.
9. A stroke cuts the wires that it passes through, wherever its moves fall, and none that it stays clear of.
10. The wire that's drawn is the one that's pressed, cut and spliced, whatever its shape.
11. Of wires that are equally near, the newest is chosen, for a splice, a press and `hit`.
12. A call that fails changes nothing, and no call panics.

## Other rules that a user would notice

### Presses
- A press lands on a port before a box, and on a box before a wire. A box hides the ports under it,
  so neither a press nor a drop is on one of those.
- Of ports that are equally near the pointer, the top one counts. That's the one on the later box, or
  later in its box's list. Unlike wires, ports have no margin for rounding.
- A press that's equally near both ends of a wire picks up its input end.
- Nothing lights up, moves or is cut until the pointer has gone further than `drag_distance` from the press.
  A release counts as a move to its point first, so it may connect to a port that wasn't yet lit.
- A press during a gesture abandons that gesture.

### Drops
- A drop right on a dark port is refused, even within reach of a lit one.
- Whether a port is covered doesn't depend on the tolerances. The part of it that sticks out can be
  pressed, but a drop there is refused, even of wires that came from it.
- Of lit ports at the very same point, a drop goes to the home port, or else to the top one that
  displaces nothing, or else to the top one. If none is lit and several boxes have ports there, the top
  box gives the drop's reason. `refusal_at` still gives each port's own.
- The drop mode affects only drops of wires. A drop on the home port displaces nothing, and a replace is
  refused if the wires in hand alone exceed the target's limit.
- Of several reasons, a rule that the wires in hand would break comes first, then one that the displaced
  wires would, then that the target is covered, then that the home port is. For each set of wires, a type
  comes before a doubled wire, then a limit, then a loop. A loop's reason names the box that they'd be
  plugged into.

### Dragged boxes
- A box is offered only to the wire that's nearest its center, of those that touch it and aren't passed
  over. If that wire can't take it, the others aren't tried, and the box stays where it was dropped. With
  no such wire it's just moved.
- A box's own wires are passed over. If it has any when it's pressed, even one to itself, so are the wires
  that touch it then. That lasts for the whole drag, wherever it or they go, and the next starts afresh.
- On each side, a splice uses the box's first port that has room and has the same type as the port
  that it will join, or else its first that has room and is compatible. It skips any that's wired to that
  port already.
- If a side's only ports that fit and have room are wired to that port already, the reason is a doubled wire,
  and names the first of them. With no such port, the box has no free one. Inputs are judged before outputs.
- A dragged box stops at the edge of the range of coordinates.

### Strokes
- A stroke that only touches a straight wire cuts it, and a stroke cuts a wire that's hidden under a box.
- A wire that a stroke has crossed stays marked if the caller then moves that wire's box.
