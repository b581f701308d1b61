// A pulse that's sent through the bench in slow motion. Its clock is the optical length so far.
import ./editor

// At 400 mm a second, it's some 750 million times slower than light.
const picometres_a_millisecond = 400_000_000.0
const longest_flight_ms = 10_000.0

pub var travelled: Int? = none

live longest = editor.branches.map(it => it.beam.optical_length(editor.plan.light)).max() else 0

pub action fire() {
  restart if running

  speed = max(picometres_a_millisecond, F64(@longest) / longest_flight_ms)
  fired_at = await Window.next_frame()
  loop {
    now = await Window.next_frame()
    distance = ((now - fired_at) * speed).to_int_clamped()
    if distance > @longest { break }
    @travelled = distance
  }

  @travelled = none
}
