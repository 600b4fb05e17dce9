const output = Output { audio_seconds: 2.0, page_ms: 9000.0 }

test "a position that's 210 ms ahead of the speaker is heard 210 ms later" {
  expect output.heard_at(2.21) is some(time) and time.is_near(9210.0, 1e-6)
  expect output.made_at(9210.0) is some(second) and second.is_near(2.21, 1e-9)
}

test "a speaker that hasn't begun tells nothing" {
  unheard = Output { audio_seconds: 0.0, page_ms: 0.0 }
  expect unheard.heard_at(0.01) is none and unheard.made_at(10.0) is none
}
