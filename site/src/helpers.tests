import test_tabs { BrowserTab, css }
import ./rules/spindle { Reading }
import ./rules/synth { Orders }
import ./state/speaker { Speaker }

pub data FakeSpeaker { works: Bool = true }

pub FakeSpeaker is Speaker {
  fn wake(self) {}

  fn play(self, _orders: Orders, _position: Int) -> Reading? { none }

  fn is_broken(self) -> Bool { not @works }
}

pub fn last_orders() -> Orders {
  (Speaker.play.calls.last() else panic("the speaker has had no orders")).args.orders
}

// The slice counts that the speaker has been told to click.
pub fn sounding() -> List<Int> {
  last_orders().parts.filter(part => part.is_held).map(part => Int(part.slices))
}

pub fn slice_counts(tab: BrowserTab) -> List<Text> { tab.texts(css(".knife b")) }

// The letters of the forks that are drawn down, such as "AS".
pub fn forks_down(tab: BrowserTab) -> Text { tab.texts(css(".keycap.down text")).join("") }

pub fn rates(tab: BrowserTab) -> List<Text> { tab.texts(css(".rate")) }
