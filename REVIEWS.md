# Reviews

## 2027-01-08, at 5a3c82c
Two small bugs, both in geometry that isn't proved. Neither loses a wire or breaks a wiring rule.

Tried, as a caller, and found right:
- The demo, and README.md's example in a new project.
- 100,000 dissolves of random patches with odd names, loops, limits and mixed types. About a fifth were
  refused. Undoing the rest in reverse gave back the wires every time.
- 36,000 random strokes and presses against points from the curve's formula, for each shape, at scales
  from 1e-6 to 1e140.
- Ties between the wires of a folded box.
- A chain of 200,000 boxes, where no call took a second. A dissolve took at most about twice as long as
  a removal, there and on 10,000 boxes.

Also tried ties between other wires, and millions of strokes with a move right on the wire, which found the bugs.

### Bugs
Boxes are 100 by 40, with an input at offset (0, 20) and an output at (100, 20), all mono. The shape and
tolerances are the defaults unless it says otherwise. `a>x` is a wire, and wires are listed oldest first.

**1. Of two wires that are equally near, the older is often spliced or picked up.** NOTES.md says that
"of wires that are equally near, the newer counts".
- Input: `a` at (0, 100), `x` at (400, 0), `y` at (400, 200) and `m` at (200, 500), with `a>x`, `a>y`.
  Grab `m` at (250, 520), and release it at (180, 120).
- Right answer: it's spliced into `a>y`. The wires mirror each other about y = 120, where `m`'s center is.
- What it did: spliced it into `a>x`. At (179, 120) and (181, 120) it takes `a>y`, so the choice flickers
  as the box slides along that line. The older won at 12 of the 100 whole x from 110 to 209.
- A press does the same. Use `:straight` wires `a>x`, `a>y`, with `a` at (0, 0), `x` at (400, 300) and `y`
  at (600, 500), so that one lies on the other. A press at (184, 104) should pick up `a>y`, as one at
  (183, 103) does, but picks up `a>x`. `hit` gave the older at 38 of 261 points on both wires.

**2. A stroke can pass right through a curved wire and not cut it.** This is very rare: it was one of a
million strokes, in tenths of a unit, that had a move on the wire's midpoint. No crossing in whole numbers
was missed.
- Input: `a` at (-324.1, 70.9) and `x` at (198.3, -121.1), with `a>x`. Press the knife at (-4.7, -12), move
  to (-12.9, -5.1) and to (-21.1, 1.8), and release there.
- Right answer: `a>x` is cut, by rule 5 of NOTES.md. The stroke begins and ends about 0.4 from the wire, on
  opposite sides, which is far more than the 1/50,000 of its size that README.md allows.
- What it did: cut nothing. Without the move in the middle, it cuts the wire.

### For the owner to decide
Each of these follows from what the ticket, README.md or NOTES.md says, but could hurt a user.
- **An undo can change what a later dissolve joins,** since it makes a wire the newest. If `m.in` takes two,
  dissolving `m` from `a>m`, `b>m`, `m>x` gives `a>x`. Cut `a>m` and undo that first, and it gives `b>x`,
  though the patch looked the same. Should an undo restore the wires' order?
- **Dissolving a box with left and right ports sends the left signal to both,** and the right one is left
  unwired, with no warning. That's the ticket's one source. Should inputs be paired with outputs?
- **Undoing a dissolve puts the box on top, where it may cover a port.** With `m` at (200, 0) and then `x` at
  (290, 10), a pull afterward finds "x.in is covered by m". Should `put_box` take a layer?
- **A stroke that only touches a curved wire may not cut it,** though NOTES.md says that it does, since curves
  are measured to 1/50,000. With `a` at (0, 0) and `x` at (600, 250), the point (168, 27) is exactly on `a>x`.
  A stroke that ends there marks the wire from (168, 47), but not from (168, 7). Is that near enough?
- **A splice's reason can mislead.** If `m.in` takes any number and the patch has `a>m`, `a>x`, dropping `m`
  on `a>x` says "m has no free input that fits". It has one, and what's wrong is that `a.out` feeds it already.
- **Some large jobs are slow.** Removing a chain of 10,000 boxes one at a time, as in "select all, delete",
  took 41 s. With three boxes in a row and 10,000 wires between each pair, each on ports of its own, `hit`
  or a cut took 1 s, and a splice took 2 s. With 1,000 wires they took at most 12 ms.

## 2027-01-08, a second look, at 6070a45
No new bug. The code hasn't changed since the review above, so its two bugs stand.

That review dwelt on dissolves and curves, so this one tried the rules that README.md calls only tested:
- 22,000 random sessions against a new model of NOTES.md in exact arithmetic, 2,000 of them on a JavaScript
  build. They had straight wires, piled boxes, shared port spots, limits of 0, every tool and drop mode, and
  changes of boxes, mode and tolerances in mid-gesture. It compared hits, outcomes, previews and every port's
  reason. They differed only by rounding: once by bug 1 above, and 20 times for a press exactly `wire_radius`
  from a wire, which missed it. Nothing says which side that edge is on, so it isn't counted as a bug.
- Which wire a dragged box is offered to, at about 10,000 places among curved wires, leaving out near ties.
- Times on 10,000 boxes. A preview took 0.1 s while dragging a frame over 20,000 wires. Asking about every
  port of long, thin, crossing boxes took 0.3 s, and picking up 9,000 wires of 1,000 types took 0.7 s.
  Dissolving a box that feeds up to 16 inputs of each of the others took 2 to 2.5 times as long as removing it.

### For the owner to decide
Each of these follows from README.md or NOTES.md, but could hurt a user. Boxes and wires are as in the
review above.
- **A slip of 4 on a wire can move it, and in replace mode delete another.** A picked-up end jumps to the
  pointer, and snaps to any lit port within 24. Take `a` at (0, 0), `x` at (600, 0) and `y` at (400, 20), with
  `a>x`. Press at (390, 20) and release at (394, 20), and the wire is `a>y`. If the patch has `b>y` too, replace
  mode removes that. Should a wire that's picked up along its length have to go further before it snaps?
- **A feedback wire between boxes in a row is drawn on top of the forward one.** Take `a` at (0, 0) and `d`,
  which allows loops, at (300, 0), with `a>d`, `d>a`. The user sees one line between them. A stroke from (200, 0)
  to (200, 40) cuts both, and a press or a dropped box there takes `d>a`. A wire from `d` to itself is hidden
  by `d`, apart from about 8 at each end. Should a wire that runs backward bow away from the row?
- **Nudging a wired box splices it into a wire that was already passing behind it.** Take `a` at (0, 0), `m` at
  (200, 0) with a free second input `side`, and `x` at (400, 0), with `a>x`, `b>m`, `m>y`. Drag `m` from (250, 10)
  to (254, 10), and `x` is now fed by `m`, so it gets `b`'s signal too. A box is also spliced into a wire that
  another box hides there. Only `:slide` avoids these. Should a splice skip wires that the box began on?
- **On a folded box, a refusal can give the wrong port's reason.** Put `f.in` and then `f.out` at one point,
  and fill `f.in`. A wire from `a.out` that's dropped there is refused with "f.out isn't an input", though
  what's wrong is that `f.in` is full. Should a port on the right side come first?
