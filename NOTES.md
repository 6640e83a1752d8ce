# Notes

## Open questions
- **Should a drop on a full port replace the wire that's there?** Some editors do that. Here it's
  refused, so that no wire goes unless the user points at it.
- **Does letting go of a picked-up wire over empty space delete it?** Here that counts as an
  abandoned rewire, so the wire goes back. Cutting is the way to delete one.
- **Which loops are forbidden?** Here all are, except those that pass through a box that the caller
  has marked `allows_loops`, such as a delay.
- **Does a refused splice put the box back?** Here "changes nothing" is about the wires. The box
  stays where it was dropped, or it would be hard to move at all in a crowded patch.

## Rules that must always hold
1. A port lights up exactly when dropping there would be accepted.
2. No gesture breaks a type rule or a connection limit, or makes a forbidden loop.
3. A splice replaces one wire with two, or changes nothing.
4. An abandoned or refused rewire leaves the original, and a bundle moves whole or not at all.
5. A stroke cuts the wires that it crosses, and no others.
6. The wires change only by the batch that the caller is given, and that's the one the preview showed.
