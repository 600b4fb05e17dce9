const output = Output { audio_seconds: 2.0, page_ms: 9000.0 }

test "a position that's 210 ms ahead of the speaker is heard 210 ms later" {
  expect output.heard_at(2.21) is some(time) and time.is_near(9210.0, 1e-6)
}

test "a speaker that hasn't begun tells nothing" {
  expect Output { audio_seconds: 0.0, page_ms: 0.0 }.heard_at(0.01) is none
}
