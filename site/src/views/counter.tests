import test_tabs { BrowserTab, css, open_blank_tab, wait }
import ../helpers { FakeSpeaker }
import ../state/speaker { Speaker }

with test_tabs, Speaker = FakeSpeaker {}

fn open_on_phone(address: Str, width: Int, height: Int) -> BrowserTab {
  tab = open_blank_tab()
  tab.resize(width, height)
  tab.add_touch_screen()
  tab.visit(address)
  tab.set_frame_rate(4)
  tab
}

// All of it is in a window of this height. Scrolling can be out by a fraction of a pixel.
fn is_in_view(tab: BrowserTab, target: Str, height: Int) -> Bool {
  tab.bounding_boxes(target).any(box => box.y > -1.0 and box.y + box.height < F64(height + 1))
}

test "on a phone, Tap leaves her pancake, the hint and her verdict in view" {
  tab = open_on_phone("/", 390, 800)
  tab.tap("Tap Strawberry")
  expect is_in_view(tab, "Strawberry fork", 800) and is_in_view(tab, css(".coach"), 800)
  expect tab.has_text(css(".coach"), "Tap your plate as each cut meets the fork.")
  expect tab.has_text(css("#station-strawberry .dish"), "Tap here")
  expect not tab.has_text(css("#station-blueberry .dish"), "Tap here")
  wait(400ms)
  tab.tap("Strawberry fork")
  expect is_in_view(tab, css(".verdict", text: "100 ms early"), 800)
}
