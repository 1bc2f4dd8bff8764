// Helpers that play the page as a person would, and read what it shows.
import math { tau }
import test_tabs { BoundingBox, BrowserTab, css, open_blank_tab, role, wait }
import ./physics/vector { Vec2 }

pub const yard = css("canvas.yard")

// A small window and few frames keep the tests quick.
pub fn open_page() -> BrowserTab {
  tab = open_blank_tab()
  tab.resize(900, 600)
  tab.visit("/")
  tab.set_frame_rate(12)
  tab
}

// Circles the mouse round a point in the yard, with one move for each frame.
pub fn circle(
  tab: BrowserTab,
  tempo: F64,
  turns: Int,
  y: F64 = 300.0,
  radii: Vec2 = Vec2 { x: 70.0, y: 70.0 },
) {
  for frame in 0..(F64(turns) / tempo.abs() * 12.0).round().to_int_clamped() {
    angle = tau * tempo * F64(frame) / 12.0
    tab.point_at(css("main"), 700.0 + radii.x * angle.cos(), y + radii.y * angle.sin())
    wait(1s / 12)
  }
}

pub fn tap_keys(tab: BrowserTab, every_so_often: Duration, times: Int) {
  for i in 0..times {
    tab.press(if i % 2 == 0 { "left" } else { "right" })
    wait(every_so_often)
  }
}

fn only_text(tab: BrowserTab, selector: Str) -> Text {
  [text] = tab.texts(css(selector)) else panic("there isn't just one {selector}")
  text
}

pub fn best_on(tab: BrowserTab) -> Text { only_text(tab, ".best") }
pub fn announcement(tab: BrowserTab) -> Text { only_text(tab, "[aria-live].announcement") }

pub fn count_on(tab: BrowserTab) -> Int {
  only_text(tab, ".count").to_int() else panic("the count isn't a number")
}

pub fn points_on(tab: BrowserTab) -> Int {
  only_text(tab, ".points").cut(' ').0.to_int() else panic("the points aren't a number")
}

// Where the beat's mark is, from the middle of its ring.
pub fn mark_on(tab: BrowserTab) -> Vec2 {
  [x, y] = ["cx", "cy"].filter_map(name => tab.attribute(css(".mark"), name)?.to_float())
    else panic("the mark has no place")
  Vec2 { x, y }
}

// Taps at each of the beat's pulses, which come as the mark passes either side of its ring.
pub fn tap_to_the_beat(tab: BrowserTab, until: fn() -> Bool) {
  var is_low = mark_on(tab).y >= 0.0
  while not until() {
    wait(1s / 12)
    if is_low == (mark_on(tab).y >= 0.0) { continue }
    is_low = not is_low
    tab.press(if is_low { "left" } else { "right" })
  }
}

// The boxes that overlap an earlier one.
pub fn overlapping(boxes: [BoundingBox]) -> List<BoundingBox> {
  var found = List<BoundingBox>()
  for i, box in boxes {
    if boxes[..i].any(other => other.overlaps(box)) { found.push(box) }
  }

  found
}
