// Tells a slip of the finger, such as the second half of a double click, from a touch that's meant.
import shading { Vec2, vec2 }

const slip_ms = 500.0
const slip_distance = 10

// `place` is in cells for the pot's rule, and in pixels for the buttons'. `time_stamp` is the
// event's own, in milliseconds, since a page that's busy with one touch hears the next one late.
pub data Touch { place: Vec2, time_stamp: F64 }

pub fn Touch.repeats(self, earlier: Touch) -> Bool {
  @time_stamp - earlier.time_stamp <= slip_ms and (@place - earlier.place).length() <= slip_distance
}

fn repeats_after(ms: F64, across: F32, down: F32) -> Bool {
  first = Touch { place: vec2(30, -40), time_stamp: 9000.0 }
  Touch { place: first.place + vec2(across, down), time_stamp: first.time_stamp + ms }.repeats(
    first
  )
}

test repeats_after {
  0.0, 0, 0    => true
  500.0, -6, 8 => true
  501.0, 0, 0  => false
  0.0, -6, 8.1 => false
  200.0, 40, 0 => false
}
