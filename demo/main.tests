import system { FakeLog, FakeStdout }

test "the demo tells its story" {
  var stdout = FakeStdout.new()
  code = with Console = edit stdout, Log = FakeLog.new() { main() }
  expect code == 0
  expect stdout.out.utf8_lossy().trim_end() == """
    Pull a wire to near the speaker
      lit: filter.in, speaker.in, scope.in
      loose: (100, 20) to (600, 20)
      connected tone.out -> speaker.in
    Pull another to the scope
      lit: filter.in, scope.in
      loose: (100, 20) to (600, 220)
      connected tone.out -> scope.in
    Try the tone's own pitch
      lit: filter.in
      loose: (100, 20) to (0, 20)
      refused: that would make a loop through tone
    Move both wires to the noise
      lit: tone.out, noise.out, filter.out
      dimmed: tone.out -> speaker.in, tone.out -> scope.in
      loose: (100, 220) to (600, 20)
      loose: (100, 220) to (600, 220)
      connected noise.out -> speaker.in, noise.out -> scope.in
    Drop the filter on a wire
      dimmed: noise.out -> scope.in
      loose: (100, 220) to (350, 220)
      loose: (450, 220) to (600, 220)
      spliced filter into noise.out -> scope.in
    Pick up a wire and let go
      lit: tone.pitch, speaker.in, scope.in
      dimmed: filter.out -> scope.in
      loose: (450, 220) to (520, 350)
      nothing changed
    Cut across both
      dimmed: noise.out -> speaker.in, filter.out -> scope.in
      cut noise.out -> speaker.in, filter.out -> scope.in
    Undo the cut
      wires: noise.out -> filter.in, noise.out -> speaker.in, filter.out -> scope.in
    Replace the scope's wire
      lit: filter.in, speaker.in, scope.in
      dimmed: filter.out -> scope.in
      loose: (100, 20) to (600, 220)
      replaced filter.out -> scope.in with tone.out -> scope.in
    Swap the tone's wire with the noise's two
      lit: tone.out, noise.out, filter.out
      dimmed: tone.out -> scope.in, noise.out -> filter.in, noise.out -> speaker.in
      loose: (100, 220) to (600, 220)
      loose: (100, 20) to (350, 220)
      loose: (100, 20) to (600, 20)
      swapped to get noise.out -> scope.in, tone.out -> filter.in, tone.out -> speaker.in
    Feed the scope from the filter
      lit: tone.out, noise.out, filter.out
      dimmed: noise.out -> scope.in
      loose: (450, 220) to (600, 220)
      connected filter.out -> scope.in
    Dissolve the filter
      replaced tone.out -> filter.in, filter.out -> scope.in with tone.out -> scope.in
    Undo the dissolve
      wires: tone.out -> speaker.in, tone.out -> filter.in, filter.out -> scope.in
    """
}
