// The synth runs ahead of the ear. This works out when what it has reached will be heard.

// The sound that was made at `audio_seconds` on the audio clock is heard at `page_ms` on the
// page's.
pub data Output { audio_seconds: F64, page_ms: F64 }

// The synth was asked for its position, and answered, at these seconds on the audio clock. This
// gives none if nothing has been heard yet, or if the answer took so long that there's no telling
// when it was true.
pub fn Output.heard_at(self, asked_at: F64, answered_at: F64) -> F64? {
  claim (result is none) == (@page_ms == 0.0 or answered_at - asked_at > 0.03)

  if @page_ms == 0.0 or answered_at - asked_at > 0.03 { return none }
  @page_ms + ((asked_at + answered_at) / 2.0 - @audio_seconds) * 1000.0
}

// Whenever between the question and the answer the synth was there, the time is right to 15 ms. The
// limits are for rounding, and allow the page to stay open for three years.
pub proof fn allows_for_any_delay(output: Output, asked_at: F64, there_at: F64, answered_at: F64) {
  require 0.0 <= asked_at <= there_at <= answered_at <= 1e8
  require 0.0 <= output.audio_seconds <= 1e8, 0.0 <= output.page_ms <= 1e11
  claim if output.heard_at(asked_at, answered_at) is some(time) {
    ((time - output.page_ms) - 1000.0 * (there_at - output.audio_seconds)).abs() <= 15.01
  }
}
