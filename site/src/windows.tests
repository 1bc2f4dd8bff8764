// What can be read in a window of each size.
import test_tabs { BoundingBox, BrowserTab, becomes_true, css }
import ./page_helpers { count_on, open_page, overlapping, tap_keys }
import ./rules/pepper { Call }

with test_tabs

const small_windows = [(390, 480), (320, 454), (540, 480)]

const panels = css(".score, .rhyme, .caller, .gauge, .bar button")
const words = css(".count, .best, .rhyme, .call, .advice, .points, .to-beat, .shape, .tempo")

// Resizes the window, and says what can't be read in it.
fn faults_at(tab: BrowserTab, width: Int, height: Int) -> List<Text> {
  tab.resize(width, height)
  var faults = List<Text>()
  for boxes in [tab.bounding_boxes(panels), tab.bounding_boxes(words)] {
    for box in overlapping(boxes) { faults.push("an overlap at {box}") }
    for box in boxes {
      if not (0.0 <= box.x <= F64(width) - box.width and 0.0 <= box.y <= F64(height) - box.height) {
        faults.push("off the screen at {box}")
      }

      if box.height < 13.0 { faults.push("tiny words at {box}") }
    }
  }

  if tab.overflows_horizontally(
    css("html, .bar, .bar button, .reading, .tempo, .zone, .caller p")
  ) {
    faults.push("words are cut off")
  }

  // The zones' words are 4.2% of the track's width, up to 12 pixels.
  if tab.bounding_box(css(".track")).width * 0.042 < 11.0 { faults.push("the gauge is tiny") }
  faults.map(fault => "{width} by {height}: {fault}")
}

fn faults_in(tab: BrowserTab, windows: [(Int, Int)]) -> List<Text> {
  windows.flat_map(((width, height)) => faults_at(tab, width, height))
}

// Words that throb would be measured at any size, so this stills them once the page is under way.
fn open_still() -> BrowserTab {
  tab = open_page()
  tab.set_reduced_motion(true)
  tab
}

// She's jumping to the rhyme's longest line, with a count of three figures.
fn open_on_a_long_rhyme() -> BrowserTab {
  tab = open_still()
  while count_on(tab) < 101 { tap_keys(tab, 333ms, 1) }
  expect tab.texts(css(".rhyme")) == ["Teddy bear, teddy bear, touch the ground"]
  expect tab.texts(css(".best, .shape")) == ["Your best: {count_on(tab)}", "Smooth arch"]
  tab
}

test "in a small window, the count, the rhyme and the gauge can all be read" {
  set_time_limit(600s)
  expect faults_in(open_on_a_long_rhyme(), small_windows) == []
}

test "in a small window, the count, every call and the gauge can all be read" {
  set_time_limit(600s)
  tab = open_still()
  tab.click("Pepper")
  tab.click("Light cord")
  for call in Call.all {
    expect becomes_true(20s, () => tab.texts(css(".call")) == [call.label])
    if call != :salt { expect becomes_true(3s, () => tab.is_visible("Faster")) }
    expect faults_in(tab, small_windows) == []
  }
}

type RhymePlace = in_titles_place | below_title | beside_title

fn rhyme_place(tab: BrowserTab) -> RhymePlace {
  (rhyme, title) = (tab.bounding_box(css(".rhyme")), tab.bounding_box(css("h1")))
  if rhyme.overlaps(title) { return :in_titles_place }
  if rhyme.y >= title.y + title.height { :below_title } else { :beside_title }
}

fn has_gauge_its_own_row(tab: BrowserTab) -> Bool {
  gauge = tab.bounding_box(css(".gauge"))
  tab.bounding_boxes(css(".bar button")).all(button => button.y >= gauge.y + gauge.height)
}

test "the rhyme and the gauge change places just at the borders between the layouts" {
  set_time_limit(120s)
  tab = open_still()
  tap_keys(tab, 500ms, 12)
  for (width, height, place, has_row) in [
    (704, 440, RhymePlace.in_titles_place, true),
    (704, 480, RhymePlace.in_titles_place, true),
    (704, 481, RhymePlace.below_title, true),
    (864, 600, RhymePlace.below_title, true),
    (704, 439, RhymePlace.beside_title, false),
    (705, 480, RhymePlace.beside_title, false),
    (865, 600, RhymePlace.beside_title, false),
  ] {
    tab.resize(width, height)
    expect rhyme_place(tab) == place and has_gauge_its_own_row(tab) == has_row
  }
}

// These lie on each side of every size at which the styles change, and between them.
fn windows_from_320_by_440() -> List<(Int, Int)> {
  widths = [320, 360, 384, 385, 440, 512, 513, 568, 656, 657, 704, 705, 780, 864, 865, 1088, 1089]
  widths.flat_map(width => [440, 480, 481, 600, 736, 737].map(height => (width, height)))
}

test "in every window from 320 by 440, nothing in Rhyme is covered, cut off or tiny" {
  set_time_limit(600s)
  expect faults_in(open_on_a_long_rhyme(), windows_from_320_by_440()) == []
}

// "Mustard" and "Faster" make the widest line, and the best has three figures.
test "in every window from 320 by 440, nothing in Pepper is covered, cut off or tiny" {
  set_time_limit(600s)
  tab = open_still()
  tab.store(:local, "points", `{"heavy":150,"light":140}`)
  tab.click("Pepper")
  expect becomes_true(20s, () => tab.is_visible("Faster"))
  expect tab.texts(css(".call, .to-beat")) == ["Mustard", "Best: 150"]
  expect faults_in(tab, windows_from_320_by_440()) == []
}
