# Notes

## Open questions
None.

## Rules that must always hold
1. In every drop mode, a port lights up exactly when dropping there would be accepted. A drop on a lit
   port's center is accepted, by it or another lit port at that point, however the boxes overlap.
2. No gesture or other change breaks a type rule or a connection limit, or makes a forbidden loop.
3. A splice replaces one wire with two, or changes nothing.
4. An abandoned or refused rewire leaves the original, and a bundle moves whole or not at all.
5. A stroke cuts the wires that it passes through, wherever its moves fall, and none that it stays clear of.
6. The wires change only by the batch that the caller is given, and that's the one the preview showed.
7. The wire that's drawn is the one that's pressed, cut and spliced, whatever its shape.
8. A gesture moves only the box that was pressed, and an abandoned drag puts it back.
9. A call that fails changes nothing, and no call panics.
10. No drop plugs a wire into a dark port, and a covered port is always dark.
11. A replace displaces only the target's oldest wires, and no more than it must.
12. A swap loses no wire, and happens whole or not at all.
13. A dissolve removes only that box and its wires, and adds only wires from its source to inputs that it fed.
14. Splicing in a box that has no wires, and then dissolving it, gives back the wire that was there.
15. A box that has wires is never spliced into a wire that it touched when its drag began.
16. Of wires that are equally near, the newest is chosen, for a splice, a press and `hit`.

## Other rules that a user would notice
- A pair in the table of types works in one direction, and pairs don't chain.
- Two ports share at most one wire. A wire from a box to itself is a loop.
- Every loop is forbidden, except one that passes through a box that's marked `allows_loops`.
- The drop mode is plug until the caller changes it, and affects only drops of wires. If it changes in
  mid-pull, the lights, reasons and preview follow at once.
- In plug mode, a drop on a port without room is refused. In replace mode, the port loses its oldest
  wires to make room, unless the wires in hand alone exceed its limit.
- In swap mode, picked-up wires trade places with all of the target's, which go to the home port, the
  one that the wires in hand came from. The target is dark if its wires would break a rule there, or
  that port is covered. A new wire acts as in plug mode.
- A drop on the home port displaces nothing. Any other port that's already wired to a fixed end of the
  wires in hand is dark in every mode, even if that wire would have been displaced.
- Types, limits and loops are judged on the patch as the whole drop would leave it.
- Of several reasons, a rule that the wires in hand would break comes first, then one that the displaced
  wires would, then that the target is covered, then that the home port is.
- For each of those sets of wires, a type comes before a doubled wire, then a limit, then a loop. A loop's
  reason names the box that they'd be plugged into.
- A batch and a preview list the wires in hand and then the displaced ones, each oldest first. Displaced
  wires are dimmed only while their port is the lit target.
- A picked-up wire that's let go over nothing goes back. Cutting is the way to delete one.
- A press lands on a port before a box, and on a box before a wire. A box hides the ports under it,
  so neither a press nor a drop is on one of those.
- A port is covered when its center is on a higher box, edges included, whatever the tolerances. It
  draws no wire toward it and takes no drop, even of wires that came from it.
- A covered port's reason names the highest box over it.
- If the caller moves a box while wires are in hand, the lights, reasons and preview follow at once.
- Covering only affects drops. A covered port keeps its wires, and can be pressed where it sticks out,
  spliced, or wired by `apply`.
- A drop right on a dark port is refused, even within reach of a lit one, and even on the part of a
  covered port that sticks out. Where no port shows, the wire goes to the nearest lit port in reach.
- Of lit ports at the very same point, a drop goes to the home port, or else to the top one that
  displaces nothing, or else to the top one.
- If no port at that point is lit, the target and the reason are those of the box's top port there on the
  side that the wires need, or else of its top port there. Where several boxes have ports at the point, that's
  the top box. `refusal_at` still gives each port's own reason.
- Of ports that are equally near the pointer, the top one counts. That's the one on the later box, or
  later in its box's list.
- Wires are equally near if their distances differ only by rounding, within the margin that README.md gives.
  Ports have no such margin.
- A press that's equally near both ends of a wire picks up its input end.
- Nothing lights up or moves until the pointer has gone further than `drag_distance` from the press.
  A release counts as a move to its point first, so it may connect to a port that wasn't yet lit.
- A press during a gesture abandons it, and so does a successful `apply`, `put_box`, `remove_box` or
  `dissolve_box`. `move_box` abandons only a drag of the same box.
- A dissolved box's source is the output at the far end of the oldest wire of its first wired input, in
  the order of its ports. Its wires to itself don't count.
- A dissolve doubles no wire. An input that the box fed more than once gets one wire, in the place of the
  oldest of those. One that the source feeds already gets none, and its wire keeps its age.
- A dissolve is judged on the patch as it would leave it, so the box's wires no longer count toward a
  limit, and the box no longer allows a loop. If it would break a rule, it's refused whole, with the
  reason, and leaves any gesture going.
- A box is offered only to the wire that's nearest its center, of those that touch it and aren't passed
  over. If that wire can't take it, the others aren't tried, and with no such wire it's just moved.
- A box's own wires are passed over. If it has any when it's pressed, even one to itself, so are the wires
  that touch it then. That lasts for the whole drag, wherever it or they go, and the next starts afresh.
- A box whose splice is refused stays where it was dropped.
- On each side, a splice uses the box's first port that has room and has the same type as the port
  that it will join, or else its first that has room and is compatible. It skips any that's wired to that
  port already.
- If a side's only ports that fit and have room are wired to that port already, the reason is a doubled wire,
  and names the first of them. With no such port, the box has no free one. Inputs are judged before outputs.
- A stroke that only touches a straight wire cuts it. One that only touches a curve, within the precision
  that README.md gives, may go either way. A click isn't a stroke, and cuts nothing.
- A stroke cuts a wire that's hidden under a box. A wire that it has crossed stays marked if the caller
  then moves that wire's box.
- A wire that's moved or restored by an undo counts as the newest.
- A coordinate that's NaN or beyond 1e150 is refused, and a dragged box stops at that edge. The pointer
  can't follow a port whose offset takes it past the edge.
- A negative or NaN tolerance is the caller's mistake, and panics at their assignment.
