import math { tau }
import test_tabs {
  BoundingBox, BrowserTab, TestColor, becomes_true, css, open_blank_tab, role, wait,
}
import ./game { Game }
import ./physics/vector { Vec3 }
import ./picture/cast
import ./page_helpers { circle, count_on, open_page, overlapping, tap_keys, yard }

with test_tabs

fn camera_of(tab: BrowserTab) -> Camera {
  box = tab.bounding_box(yard)
  Camera(box.width, box.height, hint_room: tab.bounding_box(css(".hint-room")).height)
}

// The color that's drawn at a place in the yard.
fn color_of(tab: BrowserTab, place: Vec3) -> TestColor {
  point = camera_of(tab).project(place)
  tab.color_at(yard, point.x, point.y)
}

// The jumper's top is the only thing that's this pink.
fn is_jumper_at(tab: BrowserTab, z: F64) -> Bool {
  [0.6, 0.7, 0.8, 0.9].any(
    y => color_of(tab, Vec3 { y, z }) == TestColor { r: 255, g: 93, b: 143, a: 255 }
  )
}

// Whether a rope is drawn within a finger's width of this height, halfway along.
fn is_rope_at(tab: BrowserTab, y: F64, z: F64, matches: fn(TestColor) -> Bool) -> Bool {
  any x in -1..=1 {
    any up in -4..=4 {
      matches(color_of(tab, Vec3 { x: F64(x) * 0.02, y: y + F64(up) * 0.01, z }))
    }
  }
}

fn is_amber(color: TestColor) -> Bool { color == TestColor { r: 255, g: 176, b: 46, a: 255 } }
fn is_blue(color: TestColor) -> Bool { color == TestColor { r: 47, g: 214, b: 207, a: 255 } }

test "at rest, the ropes lie side by side on the ground and the jumper waits beyond them" {
  set_time_limit(120s)
  tab = open_page()
  tab.click("Take the ropes")
  wait(3s)
  expect is_rope_at(tab, 0.02, -0.16, is_amber) and is_rope_at(tab, 0.02, 0.16, is_blue)
  expect is_jumper_at(tab, 1.85) and not is_jumper_at(tab, 0.0)
}

test "she's drawn in the middle while she jumps, and back at the side after a trip" {
  set_time_limit(120s)
  tab = open_page()
  tap_keys(tab, 450ms, 16)
  expect count_on(tab) > 0 and is_jumper_at(tab, 0.0) and not is_jumper_at(tab, 1.85)
  tap_keys(tab, 130ms, 8)
  expect count_on(tab) == 0 and tab.texts(css(".remark")) == ["Oops!"]
  wait(5s)
  expect not is_jumper_at(tab, 0.0) and (is_jumper_at(tab, 1.85) or is_jumper_at(tab, -1.85))
}

test "the hint leaves her feet in view when she waits on the near side" {
  set_time_limit(300s)
  tab = open_page()
  tab.click("Take the ropes")
  circle(tab, -1.0, 6)
  wait(4s)
  expect is_jumper_at(tab, -1.85)
  expect camera_of(tab).project(Vec3 { z: -1.85 }).y < tab.bounding_box(css(".hint")).y
}

// The part of the screen that's taken by a child who has a foot at this place.
fn box_above(camera: Camera, foot: Vec3) -> BoundingBox {
  (sole, meter) = (camera.project(foot), camera.scale_at(foot))
  BoundingBox {
    x: sole.x - 0.3 * meter,
    y: sole.y - 1.6 * meter,
    width: 0.6 * meter,
    height: 1.63 * meter,
  }
}

// Where the turners stand, and everywhere that the jumper goes.
fn places_for_feet() -> List<Vec3> {
  yard_at_rest = Game(:heavy, false).yard
  turners = [cast.player(yard_at_rest), cast.partner(yard_at_rest)]
  turners.flat_map(turner => turner.feet[..])
    + List.filled_by(21, i => Vec3 { z: F64(i) * 0.2 - 2.0 })
}

test "no hint covers a child, wherever she is and whatever the window" {
  set_time_limit(300s)
  tab = open_page()
  tab.click(each("Rhyme", "Pepper"))
  if each(false, true) { tab.click("Take the ropes") }
  feet = places_for_feet()
  for width in [320, 390, 481, 568, 667, 864, 900, 1280, 1920] {
    for height in [280, 375, 480, 482, 600, 844, 1080] {
      tab.resize(width, height)
      (camera, hint) = (camera_of(tab), tab.bounding_box(css(".hint")))
      expect not feet.any(foot => box_above(camera, foot).overlaps(hint))
      expect hint.y >= tab.bounding_box(css(".hint-room")).y
        and hint.y + hint.height < camera.height
    }
  }
}

fn is_inside(box: BoundingBox, outer: BoundingBox) -> Bool {
  outer.x <= box.x < box.x + box.width <= outer.x + outer.width
    and outer.y <= box.y < box.y + box.height <= outer.y + outer.height
}

test "all of Pepper can be seen, and none of it covers a child or a control" {
  set_time_limit(300s)
  tab = open_page()
  tab.click("Pepper")
  expect becomes_true(20s, () => tab.is_visible("Faster"))
  feet = places_for_feet()
  wide_tall_and_short = [(900, 600), (390, 800), (800, 380)]
  phones = [(320, 568), (360, 640), (375, 553), (390, 740), (568, 320), (667, 375), (844, 390)]
  others = [(700, 500), (720, 560), (768, 1024), (880, 700), (1100, 500), (1920, 1080)]
  tab.set_frame_rate(1)
  for (width, height) in wide_tall_and_short[..] + phones + others {
    tab.resize(width, height)
    (camera, caller) = (camera_of(tab), tab.bounding_box(css(".caller")))
    expect not feet.any(foot => box_above(camera, foot).overlaps(caller))
    expect tab.bounding_boxes(css(".beat, .call, .advice, .points, .to-beat"))
        .count(box => is_inside(box, caller))
      == 5

    boxes = tab.bounding_boxes(css(".caller, .score, .hint, .gauge, .segmented, .actions"))
    expect boxes.size == 7 and not tab.overflows_horizontally(css("html, .bar, .segmented"))
    expect overlapping(boxes) == []
    for box in boxes {
      expect is_inside(box, BoundingBox { x: 0.0, y: 0.0, width: F64(width), height: F64(height) })
    }

    // On a small, upright screen it takes the title's place.
    expect caller.overlaps(tab.bounding_box(css("h1"))) == (width <= 704 and 480 < height <= 736)
  }
}

test "a toast doesn't cover the call" {
  set_time_limit(120s)
  tab = open_page()
  tab.click("Pepper")
  tap_keys(tab, 556ms, 9)
  for (width, height) in [(900, 600), (390, 800), (800, 380), (360, 640)] {
    tab.resize(width, height)
    expect not tab.bounding_box(css(".toast")).overlaps(tab.bounding_box(css(".caller")))
  }
}

test "at 900 by 600, a toast covers no child, and neither the count nor the call" {
  set_time_limit(120s)
  tab = open_page()
  tab.click(each("Rhyme", "Pepper"))
  tap_keys(tab, 556ms, 9)
  expect tab.count(css(".toast"), showing: "Chalked up: a smooth arch") == 1
  (camera, toast) = (camera_of(tab), tab.bounding_box(css(".toast")))
  expect not places_for_feet().any(foot => box_above(camera, foot).overlaps(toast))
  expect not tab.bounding_boxes(css(".caller, .rhyme, .score")).any(box => box.overlaps(toast))
}

// Whether the tag, which is the only thing of its color, is within a step of the red-capped turner.
fn is_player_tagged(tab: BrowserTab) -> Bool {
  foot = camera_of(tab).project(cast.player(Game(:heavy, false).yard).feet[1])
  any down in 0..8 {
    tab.color_at(yard, foot.x, foot.y + 4.0 * F64(down))
      == TestColor { r: 255, g: 211, b: 107, a: 255 }
  }
}

test "the player's turner is marked just while the hint shows" {
  set_time_limit(120s)
  (width, height) = each((900, 600), (390, 800), (800, 380), (320, 568))
  tab = open_page()
  tab.resize(width, height)
  wait(500ms)
  expect tab.count(css(".hint")) == 1 and is_player_tagged(tab)
  tap_keys(tab, 450ms, 3)
  expect tab.count(css(".hint")) == 0 and not is_player_tagged(tab)
  wait(3s)
  expect tab.count(css(".hint")) == 1 and is_player_tagged(tab)
}

test "circles that pass under a toast go on turning the ropes" {
  set_time_limit(300s)
  tab = open_page()
  tab.click("Take the ropes")
  circle(tab, 1.0, 5, y: 160.0)
  toast = tab.bounding_box(css(".toast"))
  expect toast.x < 700.0 and toast.y < 110.0 < toast.y + toast.height
  circle(tab, 1.0, 2, y: 160.0)
  expect count_on(tab) > 3 and tab.texts(css(".shape")) == ["Smooth arch"]
}

test "nothing that's shown over the yard keeps the mouse from it" {
  set_time_limit(300s)
  tab = open_page()
  tap_keys(tab, 500ms, 10)
  tab.press_in("Light cord", "tab")
  wait(400ms)
  expect [css(".rhyme"), css(".toast"), role(:tooltip)].all(shown => tab.count(shown) == 1)

  box = tab.bounding_box(yard)
  for x in 50..box.width.to_int_clamped() by 100 {
    for y in 15..box.height.to_int_clamped() by 20 {
      tab.point_at(css("main"), box.x + F64(x), box.y + F64(y))
      expect tab.count(css(".yard:hover")) == 1
    }
  }
}

// Slides a finger round a square, at a turn a second.
fn finger_turns(tab: BrowserTab, finger: Int) {
  for _ in 0..2 {
    for (x, y) in [(760.0, 240.0), (760.0, 360.0), (640.0, 360.0), (640.0, 240.0)] {
      tab.finger_move(yard, x, y, finger: finger)
      wait(250ms)
    }
  }
}

// Circles a finger round (700, 300), at a turn a second.
fn circle_finger(tab: BrowserTab, turns: Int, finger: Int = 1) {
  for frame in 0..12 * turns {
    angle = tau * F64(frame) / 12.0
    tab.finger_move(yard, 700.0 + 70.0 * angle.cos(), 300.0 + 70.0 * angle.sin(), finger: finger)
    wait(1s / 12)
  }
}

fn is_at_rest(tab: BrowserTab) -> Bool { tab.texts(css(".tempo")) == ["0.0 turns a second"] }

test "a second finger is ignored, and lifting it doesn't let go of the first" {
  set_time_limit(180s)
  tab = open_page()
  tab.finger_down(yard, 640.0, 240.0)
  expect tab.is_visible("Show me")
  tab.finger_down(yard, 640.0, 260.0, finger: 2)
  finger_turns(tab, 2)
  expect is_at_rest(tab)
  tab.finger_up(finger: 2)
  finger_turns(tab, 1)
  expect not is_at_rest(tab)
}

// This is a limit that README.md gives.
test "a second finger stays ignored after the first has lifted, until it's put down again" {
  set_time_limit(300s)
  tab = open_page()
  tab.finger_down(yard, 300.0, 300.0)
  tab.finger_down(yard, 770.0, 300.0, finger: 2)
  tab.finger_up()
  circle_finger(tab, 5, finger: 2)
  expect tab.texts(css(".shape")) == ["Slack"] and is_at_rest(tab)
  tab.finger_up(finger: 2)
  tab.finger_down(yard, 770.0, 300.0, finger: 2)
  circle_finger(tab, 10, finger: 2)
  expect tab.texts(css(".shape")) == ["Smooth arch"] and count_on(tab) > 0
}

test "an interrupted touch lets the ropes fall, and the next touch picks them up" {
  set_time_limit(180s)
  tab = open_page()
  tab.finger_down(yard, 640.0, 240.0)
  finger_turns(tab, 1)
  tab.cancel_touch()
  expect not is_at_rest(tab) and becomes_true(5s, () => is_at_rest(tab))
  tab.finger_down(yard, 640.0, 240.0, finger: 2)
  finger_turns(tab, 2)
  expect not is_at_rest(tab)
}

test "lifting a finger, or taking the mouse out of the yard, lets her out with her count" {
  set_time_limit(300s)
  tab = open_page()
  tab.click("Take the ropes")
  if each(true, false) {
    tab.finger_down(yard, 770.0, 300.0)
    circle_finger(tab, 8)
    tab.finger_up()
  } else {
    circle(tab, 1.0, 8)
    tab.hover(css(".gauge"))
  }

  before = count_on(tab)
  wait(3s)
  expect count_on(tab) >= before > 0
  expect not is_jumper_at(tab, 0.0) and (is_jumper_at(tab, 1.85) or is_jumper_at(tab, -1.85))
}

test "letting go of the mouse's button isn't a stop" {
  set_time_limit(300s)
  tab = open_page()
  tab.point_at(yard, 770.0, 300.0)
  tab.pointer_down()
  circle(tab, 1.0, 8)
  before = count_on(tab)
  tab.point_at(css("main"), 770.0, 300.0)
  tab.pointer_up()
  circle(tab, 1.0, 2)
  expect before > 0 and count_on(tab) == before + 4
}

test "a key that's held down is only one tap" {
  set_time_limit(120s)
  tab = open_page()
  tab.key_down("left")
  for _ in 0..20 {
    wait(250ms)
    tab.key_repeat("left")
  }

  expect is_at_rest(tab)
}

test "the page survives being used at random" {
  set_time_limit(180s)
  tab = open_blank_tab()
  tab.resize(700, 500)
  tab.visit("/")
  tab.set_frame_rate(4)
  tab.run_random_steps(30)
}
