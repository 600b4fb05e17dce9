const output = Output { audio_seconds: 2.0, page_ms: 9000.0 }

test "a position that's 210 ms ahead of the speaker is heard 210 ms later" {
  expect output.heard_at(2.2, 2.22) is some(time) and time.is_near(9210.0, 1e-6)
}

test "a slow answer, or a speaker that hasn't begun, tells nothing" {
  expect output.heard_at(2.2, 2.24) is none
  expect Output { audio_seconds: 0.0, page_ms: 0.0 }.heard_at(0.01, 0.01) is none
}
