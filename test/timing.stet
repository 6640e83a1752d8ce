// What the timing scripts share. This file has no main, so it isn't run as a script itself.
//
// Each limit is a multiple of another time that's taken beside it, so that it follows the machine's
// speed. Each check gets several tries, so that a pause of the machine doesn't count.
import wiring { Editor, PortId, Wire }

const usual_tries = 3
const max_tries = 20

// A port of the box that has the given number.
pub fn id(box: Int, name: Str) -> PortId { PortId { box: "box{box}", name } }

pub fn wire(from: Int, output: Str, to: Int, input: Str) -> Wire {
  Wire { from: id(from, output), to: id(to, input) }
}

// Does what an editor would to draw the lights and their reasons.
pub fn ask_about_every_port(editor: Editor) {
  for _, box in editor.boxes() {
    for socket in box.ports {
      each = PortId { box: box.id, name: socket.name }
      if editor.is_lit(each) != (editor.refusal_at(each) is none) {
        panic("{each} has two answers")
      }
    }
  }
}

// Checks that a call on a new editor takes at most `max_loads` times as long as loading that did.
pub fn check_against_load<E>(
  name: Str,
  max_loads: Size,
  load: fn() -> Editor fails E,
  call: fn(edit Editor) fails E,
) {
  for _ in 0..usual_tries {
    start = Clock.monotonic()
    var editor = load()
    loaded = Clock.monotonic()
    call(edit editor)
    taken = Clock.monotonic() - loaded
    Console.print("{name}: {taken.ms()} ms, after a load of {(loaded - start).ms()} ms")
    if taken <= (loaded - start) * max_loads { return }
  }

  panic("{name} is too slow")
}

// How long some calls took, and the time that they're compared with.
pub data Times { baseline: Duration, calls: List<Duration> }

fn Times.are_within(self, max_ratio: Size) -> Bool {
  @calls.all(taken => taken <= @baseline * max_ratio)
}

// Checks that each call's best time is at most `max_ratio` times the baseline's best.
pub fn check_best_times<E>(name: Str, max_ratio: Size, measure: fn() -> Times fails E) {
  var best = measure()
  for tries in 2..=max_tries {
    next = measure()
    best.baseline = min(best.baseline, next.baseline)
    for at, taken in next.calls { best.calls[at] = min(best.calls[at], taken) }
    if tries >= usual_tries and best.are_within(max_ratio) { break }
  }

  Console.print(
    "{name}: {best.calls.map(taken => "{taken}").join(" and ")}, against {best.baseline}"
  )
  if not best.are_within(max_ratio) { panic("{name} is too slow") }
}
