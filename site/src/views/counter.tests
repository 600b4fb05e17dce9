import test_tabs { BoundingBox, BrowserTab, css, open_blank_tab, wait }
import ../helpers { FakeSpeaker, open_on_phone, slice_counts }
import ../state/speaker { Speaker }

with test_tabs, Speaker = FakeSpeaker {}

// All of it is in a window of this height. Scrolling can be out by a fraction of a pixel.
fn is_in_view(tab: BrowserTab, target: Str, height: Int) -> Bool {
  tab.bounding_boxes(target).any(box => box.y > -1.0 and box.y + box.height < F64(height + 1))
}

test "on a phone, Tap leaves her pancake, the hint and her verdict in view" {
  tab = open_on_phone("/", 390, 800)
  tab.tap("Tap Strawberry")
  expect is_in_view(tab, "Strawberry fork", 800) and is_in_view(tab, css(".coach"), 800)
  expect tab.has_text(css(".coach"), "Tap your plate as each cut meets the fork.")
  expect tab.has_text(css("#station-strawberry .dish"), "Tap here")
  expect not tab.has_text(css("#station-blueberry .dish"), "Tap here")
  wait(400ms)
  tab.tap("Strawberry fork")
  expect is_in_view(tab, css(".verdict", text: "100 ms early"), 800)
}

test "after Tap she can follow her part without scrolling, with any batch and on other screens" {
  set_time_limit(120s)
  (width, height) = each((390, 800), (360, 640), (844, 390), (820, 1180), (1280, 560))
  tab = open_on_phone("/?slices=1-2-3-4-5", width, height)

  // It's the last pancake of five, then of four, and so on, which is the farthest from the hint.
  labels = ["Fig", "Orange", "Kiwi", "Strawberry", "Blueberry"]
  for label in labels[..if width == 390 { 5 } else { 1 }] {
    tab.tap("Tap {label}")
    shown = ["{label} fork", css(".coach"), css(".verdict, .report h2", text: "Your turn")]
    expect (label, shown.filter(target => not is_in_view(tab, target, height))) == (label, [])

    // No verdict, however long, moves the plate out from under her finger.
    plate = tab.bounding_box("{label} fork")
    for _ in 0..2 { tab.tap("{label} fork") }

    expect is_in_view(tab, css(".verdict, .report h2", text: "That cut was already tapped"), height)
    expect tab.bounding_box("{label} fork") == plate
    if label != "Blueberry" { tab.tap("Remove {label}") }
  }
}

test "a window that's too short for both the hint and her pancake shows the pancake" {
  tab = open_on_phone("/?slices=1-2-3-4-5", 667, 375)
  tab.tap("Tap Fig")
  expect is_in_view(tab, "Fig fork", 375) and tab.has_text(css("#station-fig .dish"), "Tap here")
}

test "on a phone with two pancakes, both turning plates and both verdicts are in view after Tap" {
  set_time_limit(120s)
  (width, height) = each((390, 800), (320, 568), (844, 390))
  tab = open_on_phone("/", width, height)
  tab.tap("Tap Strawberry")
  tab.tap("Tap Blueberry")
  plates = tab.bounding_boxes(css(".station .dish"))
  wait(400ms)
  for label in ["Strawberry", "Blueberry", "Blueberry"] { tab.tap("{label} fork") }

  expect tab.texts(css(".verdicts :is(b, p)"))
    == ["Blueberry", "That cut was already tapped", "Strawberry", "100 ms early"]
  shown = ["Blueberry fork", "Strawberry fork", css(".coach"), css(".verdicts")]
  expect shown.filter(target => not is_in_view(tab, target, height)) == []
  expect tab.texts(css(".tap-here")).size == 2
  expect tab.bounding_boxes(css(".station .dish")) == plates
}

test "at 1280 by 800, both turning plates, still plates and tallies show without scrolling" {
  set_time_limit(120s)
  tab = open_blank_tab()
  tab.resize(1280, 800)
  tab.visit(each("/", "/?slices=3-4-5-6-16"))
  tab.set_frame_rate(4)
  tab.click("Tap Blueberry")
  tab.click("Tap Strawberry")
  wait(400ms)
  for key in ["a", "a", "s"] { tab.press(key) }

  expect is_in_view(tab, css("h1"), 800)
  for name in ["blueberry", "strawberry"] {
    shown = ["#dish-{name}", "#still-{name}", "#report-{name} .tally", "#report-{name} .row"]
    expect shown.filter(selector => not is_in_view(tab, css(selector), 800)) == []
  }
}

test "at 1280 by 800, the whole page still shows with one part, Climb's count and the delay" {
  set_time_limit(120s)
  tab = open_blank_tab()
  tab.resize(1280, 800)
  tab.visit("/")
  tab.set_frame_rate(4)
  tab.click("Tap Strawberry")
  tab.click("Climb")
  shown = ["h1", "#clean-turns", "#delay", "#rhythm", ".report"]
  expect shown.filter(selector => not is_in_view(tab, css(selector), 800)) == []
}

test "the words Add a pancake stay clear of their ring, with any batch" {
  set_time_limit(120s)
  tab = open_on_phone("/?slices=1", each(390, 320, 820), 800)
  for _ in 0..4 {
    ring = tab.bounding_box("Add a pancake")
    words = tab.bounding_box(css(".vacancy span"))
    radius = ring.width / 2.0
    across = max(ring.x + radius - words.x, words.x + words.width - ring.x - radius)
    down = words.y + words.height - ring.y - radius

    // The dashes are 2 px thick, and the words' lower corners are 3 px or more inside them.
    expect ring.height.is_near(ring.width, 0.1) and across.hypot(down) <= radius - 5.0
    tab.tap("Add a pancake")
  }
}

test "at 320 wide, a touch near the edge of a pancake's + adds a slice to that pancake" {
  tab = open_on_phone("/?slices=4-5-6", 320, 800)
  plus = tab.bounding_box("More Blueberry slices")
  stations = tab.bounding_box(css(".stations"))
  tab.finger_down(
    css(".stations"),
    plus.x + plus.width - 6.0 - stations.x,
    plus.y + plus.height / 2.0 - stations.y,
  )
  tab.finger_up()
  expect slice_counts(tab) == ["5", "5", "6"]
}

// Neighbors that only touch can overlap by a rounding error.
fn inside(box: BoundingBox) -> BoundingBox {
  BoundingBox { x: box.x + 0.1, y: box.y + 0.1, width: box.width - 0.2, height: box.height - 0.2 }
}

test "from 320 wide up, every control on the counter is whole and clear of the others" {
  set_time_limit(240s)
  tab = open_on_phone("/?slices={each("3-4", "4-5-6", "4-5-6-7", "12-13-14-15-16")}", 320, 800)
  tab.click("Tap Blueberry")
  for width in 320..=1100 by 10 {
    tab.resize(width, 800)
    counter = tab.bounding_box(css(".counter"))
    removers = tab.bounding_boxes(css(".eat")).map(inside)
    dishes = tab.bounding_boxes(css(".station .dish")).map(inside)
    others =
      tab.bounding_boxes(css(".counter :is(button:not(.eat, .dish), input, .crank)")).map(inside)
    boxes = removers + dishes + others
    for i, box in boxes {
      is_whole = counter.x <= box.x and box.x + box.width <= counter.x + counter.width

      // A pancake's × stands in the empty corner of its own picture.
      own = if i < removers.size { dishes[i] } else { box }
      covered = boxes[i + 1..].filter(it => it != own and it.overlaps(box))
      expect (width, box, is_whole, covered) == (width, box, true, [])
    }
  }
}
