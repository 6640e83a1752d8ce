// Wires up a small synthesizer with scripted pointer events, and prints what an editor would show.
import wiring { BoxSpec, Editor, Outcome, Point, PortId, PortSpec, Tool, point }

fn box(id: Str, x: F64, y: F64, take ports: List<PortSpec>) -> BoxSpec {
  BoxSpec { id, corner: point(x, y), size: point(100.0, 60.0), ports }
}

fn synthesizer() -> Editor {
  audio_in = PortSpec.input("in", "audio", point(0.0, 20.0))
  audio_out = PortSpec.output("out", "audio", point(100.0, 20.0))
  boxes = [
    box("tone", 0.0, 0.0, [PortSpec.input("pitch", "control", point(0.0, 20.0)), audio_out]),
    box("noise", 0.0, 200.0, [audio_out]),
    box("filter", 250.0, 400.0, [audio_in, audio_out]),
    box("speaker", 600.0, 0.0, [PortSpec.input("in", "audio", point(0.0, 20.0), limit: none)]),
    box("scope", 600.0, 200.0, [audio_in]),
  ]

  // Sound can drive a control, but not the other way around.
  Editor.new(boxes, [("audio", "control")])
}

// A real editor would call this on each frame, and draw the boxes and `editor.curve(wire)` for each
// wire too.
fn show_gesture(editor: Editor) {
  var lit = List<PortId>()
  for _, shown in editor.boxes() {
    for socket in shown.ports {
      id = PortId { box: shown.id, name: socket.name }
      if editor.is_lit(id) { lit.push(id) }
    }
  }

  if not lit.is_empty() { Console.print("  lit: {listed(lit)}") }

  preview = editor.preview()
  if not preview.lifted.is_empty() { Console.print("  dimmed: {listed(preview.lifted)}") }
  for curve in preview.loose {
    Console.print("  loose: ({curve.start.x}, {curve.start.y}) to ({curve.end.x}, {curve.end.y})")
  }
}

fn describe(outcome: Outcome) -> Text {
  match outcome {
    :nothing | :abandoned | :put_back => "nothing changed"
    :refused(reason) => "refused: {reason}"
    :connected(batch) => "connected {listed(batch.added)}"
    :replaced(batch) => "replaced {listed(batch.removed)} with {listed(batch.added)}"
    :swapped(batch) => "swapped to get {listed(batch.added)}"
    :moved(move) => "moved {move.box}"
    :spliced(move, batch) => "spliced {move.box} into {listed(batch.removed)}"
    :not_spliced(move, reason) => "moved {move.box}, but {reason}"
    :cut(batch) => "cut {listed(batch.removed)}"
  }
}

fn listed<T: Shown>(items: [T]) -> Text { items.map(item => "{item}").join(", ") }

fn drag(edit editor: Editor, title: Str, tool: Tool, from: Point, to: Point) -> Outcome {
  Console.print(title)
  _ = editor.handle(:press(from, tool))
  _ = editor.handle(:move(to))
  show_gesture(editor)
  outcome = editor.handle(:release(to))
  Console.print("  {describe(outcome)}")
  outcome
}

fn dissolve_and_undo(edit editor: Editor, id: Str) {
  saved = editor.boxes()[id]
  batch = editor.dissolve_box(id)
  Console.print("Dissolve the {id}\n  replaced {listed(batch.removed)} with {listed(batch.added)}")

  editor.put_box(saved)
  editor.apply(batch.inverse())
  Console.print("Undo the dissolve\n  wires: {listed(editor.wires())}")
}

fn main() {
  var editor = synthesizer()
  (tone, noise) = (point(100.0, 20.0), point(100.0, 220.0))
  _ = drag(edit editor, "Pull a wire to near the speaker", :grab, tone, point(585.0, 28.0))
  _ = drag(edit editor, "Pull another to the scope", :grab, tone, point(600.0, 220.0))
  _ = drag(edit editor, "Try the tone's own pitch", :grab, tone, point(0.0, 20.0))
  _ = drag(edit editor, "Move both wires to the noise", :bundle, tone, noise)
  _ = drag(
    edit editor,
    "Drop the filter on a wire",
    :grab,
    point(300.0, 430.0),
    point(400.0, 230.0),
  )
  _ = drag(
    edit editor,
    "Pick up a wire and let go",
    :grab,
    point(600.0, 220.0),
    point(520.0, 350.0),
  )
  cut = drag(edit editor, "Cut across both", :knife, point(550.0, 0.0), point(550.0, 300.0))

  editor.apply(cut.batch().inverse())
  Console.print("Undo the cut\n  wires: {listed(editor.wires())}")

  // A real editor would set the mode as a modifier key goes down or up, even in mid-pull.
  editor.set_drop_mode(:replace)
  _ = drag(edit editor, "Replace the scope's wire", :grab, tone, point(600.0, 220.0))
  editor.set_drop_mode(:swap)
  _ = drag(edit editor, "Swap the tone's wire with the noise's two", :bundle, tone, noise)

  _ = drag(edit editor, "Feed the scope from the filter", :bundle, noise, point(450.0, 220.0))
  dissolve_and_undo(edit editor, "filter")
}
