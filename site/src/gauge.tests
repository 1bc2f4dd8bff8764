import test_tabs { BoundingBox, BrowserTab, becomes_true, css, wait }
import ./physics/vector { Vec2 }
import ./page_helpers { circle, count_on, open_page }
import ./rules/pepper { Call }

with test_tabs

const slider = "Pace of the demonstration"

fn reading(tab: BrowserTab) -> List<Text> { tab.texts(css(".shape, .tempo, .remark")) }

fn needle_is_in(tab: BrowserTab, zone: Str) -> Bool {
  (needle, band) = (tab.bounding_box(css(".needle")), tab.bounding_box(css(".zone", text: zone)))
  band.x < needle.x + needle.width / 2.0 < band.x + band.width
}

test "the same pace is a double loop in heavy rope and an arch in light cord" {
  tab = open_page()
  tab.type(slider, "19")
  wait(7s)
  expect reading(tab) == ["Too fast for me!", "Double loop", "1.9 turns a second"]
  expect needle_is_in(tab, "2 loops") and count_on(tab) == 0

  tab.click("Light cord")
  wait(7s)
  expect tab.texts(css(".shape")) == ["Smooth arch"]
  expect needle_is_in(tab, "she'll jump") and count_on(tab) > 0
}

test "the gauge's other zones say what happens in them" {
  (tenths, zone, expected) =
    each(("5", "slow", "A bit faster!"), ("30", "3 loops", "Too fast for me!"))

  tab = open_page()
  tab.type(slider, tenths)
  wait(8s)
  expect needle_is_in(tab, zone) and reading(tab)[0] == expected
}

test "arrow keys on the slider change the pace, and don't take the ropes" {
  tab = open_page()
  tab.press_in(slider, "right")
  expect tab.value(slider) == "12" and tab.is_visible("Take the ropes")
}

// The paces at the two ends of the gauge's mark, in hundredths of a turn a second.
fn paces_that_score(tab: BrowserTab) -> List<F64> {
  (track, mark) = (tab.bounding_box(css(".track")), tab.bounding_box(css(".scoring")))
  [mark.x, mark.x + mark.width].map(x => ((x - track.x) / track.width * 380.0).round())
}

test "in Pepper the gauge marks the paces that score, and has no dot to drag" {
  set_time_limit(120s)
  tab = open_page()
  expect tab.count(css(".scoring")) == 0 and tab.count(css(".gauge input")) == 1
  tab.click("Pepper")
  expect paces_that_score(tab) == [82.0, 98.0] and tab.count(css(".gauge input")) == 0
  expect becomes_true(20s, () => tab.is_visible("Mustard"))
  wait(3s)
  expect paces_that_score(tab) == [102.0, 118.0]
  expect tab.texts(css(".tempo")) == ["1.1 turns a second"]
}

test "an oval that's too fast for Salt has its needle past the paces that score" {
  set_time_limit(120s)
  tab = open_page()
  tab.click("Pepper")
  tab.click("Take the ropes")
  circle(tab, 1.05, 4, radii: Vec2 { x: 35.0, y: 20.0 })
  expect tab.texts(css(".tempo"))[0] is "1.0 turns a second" | "1.1 turns a second"
  (needle, mark) = (tab.bounding_box(css(".needle")), tab.bounding_box(css(".scoring")))
  expect needle.x + needle.width / 2.0 > mark.x + mark.width
}

// The words are at most 12 pixels high, so this band along the zone's middle has all of them.
fn band_of_words(zone: BoundingBox) -> BoundingBox {
  BoundingBox { ..zone, y: zone.y + zone.height / 2.0 - 7.0, height: 14.0 }
}

test "at every call the gauge's words can all be read, and the paces that score are marked" {
  set_time_limit(600s)
  (rope, call_count) = each(("Heavy rope", 4), ("Light cord", 6))
  tab = open_page()
  tab.click("Pepper")
  tab.click(rope)
  for call in Call.all[..call_count] {
    expect becomes_true(20s, () => tab.texts(css(".call")) == [call.label])
    for (width, height) in [(1440, 860), (390, 800), (568, 320), (900, 600)] {
      tab.resize(width, height)
      words = band_of_words(tab.bounding_box(css(".zone.arch")))
      marks = tab.bounding_boxes(css(".scoring, .scoring span, .needle"))
      expect marks.size == 3 and marks.all(mark => mark.height > 5.0 and not mark.overlaps(words))
      expect paces_that_score(tab) == [F64(call.pace - 8), F64(call.pace + 8)]
      expect not tab.overflows_horizontally(css(".zone.arch, .reading, .tempo"))

      (shape, tempo) = (tab.bounding_box(css(".shape")), tab.bounding_box(css(".tempo")))
      expect shape.x + shape.width + 6.0 < tempo.x
      for button in tab.bounding_boxes(css(".bar button")) {
        expect not button.overlaps(shape) and not button.overlaps(tempo)
      }
    }
  }
}
