// Sends events in any order, among the caller's own changes, and keeps a copy from the outcomes.
import wiring { Batch, DropMode, Editor, Event, Point, Refusal, Tool, point }
import ./helpers { wire }
import ./patch { boxes, editor_with, effect }

// On this grid, most points are on or near a port, a box or a wire.
data Spot { column: u8, row: u8 }

fn Spot.point(self) -> Point {
  xs = [0.0, 50.0, 100.0, 250.0, 400.0, 450.0, 500.0, 800.0, 900.0]
  ys = [20.0, 22.0, 50.0, 80.0, 320.0, 350.0]
  point(xs[Int(@column) % xs.size], ys[Int(@row) % ys.size])
}

type Step =
  | press(Spot, Tool)
  | move(Spot)
  | release(Spot)
  | cancel
  | undo
  | remove_e
  | dissolve_e
  | put_e(Spot)
  | move_b(Spot)
  | set_mode(DropMode)

test "a caller that follows the outcomes always has the same wires and boxes" (steps: List<Step>) {
  var editor = editor_with([wire("a.out", "b.in"), wire("a.out", "e.mix"), wire("b.out", "c.in")])
  var wires = Set.of(editor.wires()), history = List<Batch>()
  var corners = Map.of(boxes(), box => (box.id, box.corner))
  for step in steps {
    var batch = Batch {}
    match step {
      :press(spot, tool) => batch = send(edit editor, edit corners, :press(spot.point(), tool))
      :move(spot) => batch = send(edit editor, edit corners, :move(spot.point()))
      :release(spot) => batch = send(edit editor, edit corners, :release(spot.point()))
      :cancel => batch = send(edit editor, edit corners, :cancel)
      :undo => if history.pop() is some(last) {
        batch = last.inverse()
        editor.apply(batch)
      }
      :remove_e => if corners.swap_remove("e") is not none {
        batch = editor.remove_box("e")
        history.clear()
      }
      :dissolve_e => if corners.has("e") and dissolved(edit editor, "e") is some(changes) {
        batch = changes
        _ = corners.swap_remove("e")
        history.clear()
      }
      :put_e(spot) => {
        editor.put_box(effect("e", spot.point().x, spot.point().y))
        corners["e"] = spot.point()
      }
      :move_b(spot) => {
        editor.move_box("b", spot.point())
        corners["b"] = spot.point()
      }
      :set_mode(mode) => editor.set_drop_mode(mode)
    }

    if step is :release(_) { history.push(batch) }
    for each in batch.removed { expect wires.swap_remove(each) }
    for each in batch.added { expect wires.add(each) }
    expect wires == Set.of(editor.wires())
    if not editor.is_busy() {
      expect corners == Map.of(editor.boxes().values(), box => (box.id, box.corner))
    }

    // Whatever the user has made can be saved and loaded again.
    _ = Editor.new(editor.boxes().values(), [("number", "audio")], editor.wires())
  }
}

// Returns none if the dissolve is refused.
fn dissolved(edit editor: Editor, id: Str) -> Batch? {
  editor.dissolve_box(id) catch Refusal(_) { return none }
}

fn send(edit editor: Editor, edit corners: Map<Text, Point>, event: Event) -> Batch {
  var ahead = copy editor
  if event is :release(at) { _ = ahead.handle(:move(at)) }
  outcome = editor.handle(event)
  if event is :release(_) { expect outcome == ahead.preview().outcome }

  if outcome is :moved(move) | :spliced(move, _) | :not_spliced(move, _) {
    expect corners[move.box] == move.from
    corners[move.box] = move.to
  }

  outcome.batch()
}
