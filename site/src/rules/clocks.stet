// Converts between the audio clock and the page's, allowing for the time that the browser knows the
// sound takes to reach her.

// The sound that was made at `audio_seconds` on the audio clock is heard at `page_ms` on the
// page's.
pub data Output { audio_seconds: F64, page_ms: F64 }

// When the sound that's made at this second on the audio clock is heard. This gives none if nothing
// has been heard yet.
pub fn Output.heard_at(self, made_at: F64) -> F64? {
  claim (result is none) == (@page_ms == 0.0)

  if @page_ms == 0.0 { return none }
  @page_ms + (made_at - @audio_seconds) * 1000.0
}

// The second on the audio clock whose sound is heard at this time.
pub fn Output.made_at(self, heard_at: F64) -> F64? {
  claim (result is none) == (@page_ms == 0.0)

  if @page_ms == 0.0 { return none }
  @audio_seconds + (heard_at - @page_ms) / 1000.0
}

// The limits are for rounding, and allow the page to stay open for three years.
pub proof fn allows_for_any_delay(output: Output, made_at: F64, heard_at: F64) {
  require 0.0 <= made_at <= 1e8, 0.0 <= heard_at <= 1e11
  require 0.0 <= output.audio_seconds <= 1e8, 0.0 <= output.page_ms <= 1e11
  claim if output.heard_at(made_at) is some(time) {
    ((time - output.page_ms) - 1000.0 * (made_at - output.audio_seconds)).abs() <= 0.01
  }

  claim if output.made_at(heard_at) is some(second) {
    ((heard_at - output.page_ms) - 1000.0 * (second - output.audio_seconds)).abs() <= 0.01
  }
}
