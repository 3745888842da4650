// How fast Blink goes.

pub const slowest_pace = 1
pub const fastest_pace = 6

// In flips every two seconds.
pub type Pace = Int where slowest_pace <= it <= fastest_pace

// How long each plate stays in view.
pub fn pause(pace: Pace) -> Duration {
  // No second holds more than three flips, since faster flicker can be harmful.
  claim 3 * result.ms() > 1000
  claim 2000 <= pace * result.ms() < 2000 + pace

  Duration.from_ms(2000.ceil_div(pace))
}

test pause {
  1 => 2s
  4 => 500ms
  6 => 334ms
}
