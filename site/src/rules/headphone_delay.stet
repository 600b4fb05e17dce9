// How much later her headphones bring the sound than the browser knows, which she has to type in.

pub const most_ms = 500

// In milliseconds.
pub type Delay = Int where 0 <= it <= most_ms

pub fn parse_delay(text: Str) -> Delay? { Delay.of(try text.trim().to_int()) }
