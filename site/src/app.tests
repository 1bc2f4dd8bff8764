import test_tabs { becomes_true, css, open_blank_tab, role, wait }
import ./page_helpers { best_on, circle, count_on, open_page, overlapping, tap_keys, yard }

with test_tabs

test "the page opens on a demonstration, where each turn is two jumps" {
  tab = open_page()
  expect tab.is_visible("Take the ropes") and count_on(tab) == 0
  wait(7s)
  before = count_on(tab)
  expect before > 0

  // At 1.1 turns a second, that's five and a half turns.
  wait(5s)
  expect count_on(tab) == before + 11
}

test "nothing moves by itself for someone who has asked for less motion" {
  tab = open_blank_tab()
  tab.set_reduced_motion(true)
  tab.visit("/")
  expect tab.is_visible("Show me")
}

test "circling the mouse takes over from the demonstration, and brings the jumper in" {
  set_time_limit(300s)
  tab = open_page()
  wait(7s)
  tab.point_at(yard, 100.0, 300.0)
  tab.point_at(yard, 770.0, 300.0)
  wait(2s)
  expect tab.is_visible("Take the ropes") and count_on(tab) > 0

  circle(tab, 1.0, 3)
  expect tab.is_visible("Show me") and count_on(tab) == 0
  circle(tab, 1.0, 6)
  before = count_on(tab)
  circle(tab, 1.0, 2)
  expect before > 0 and count_on(tab) == before + 4

  // The circles that came before mustn't take over from a new demonstration.
  tab.click("Show me")
  tab.point_at(yard, 770.0, 300.0)
  expect tab.is_visible("Take the ropes")
}

test "a shortcut or a right click doesn't take over from the demonstration, and a click does" {
  tab = open_page()
  tab.press("ctrl+left")
  tab.press("ctrl+right")
  tab.right_click(yard)
  expect best_on(tab) == "Demonstration"
  tab.click(yard)
  expect best_on(tab) == "Your best: 0"
}

test "each tap of an arrow key is a jump, once she's in" {
  set_time_limit(120s)
  tab = open_page()
  tap_keys(tab, 450ms, 16)
  before = count_on(tab)
  tap_keys(tab, 450ms, 7)
  expect tab.is_visible("Show me") and before > 0 and count_on(tab) == before + 7
}

test "a hidden tab picks up where it left off" {
  tab = open_page()
  wait(7s)
  before = count_on(tab)
  tab.hide()
  wait(1m)
  tab.show()
  wait(1s)
  expect before + 2 <= count_on(tab) <= before + 3
}

test "taking the ropes starts a new game, with the ropes at rest and a hint" {
  tab = open_page()
  wait(7s)
  tab.click("Take the ropes")
  wait(3s)
  expect count_on(tab) == 0 and tab.texts(role(:status)) == ["Turn them for me!"]
  expect tab.texts(css(".shape, .tempo")) == ["Slack", "0.0 turns a second"]
  expect tab.has_text(css(".hint"), "Your turn")
  tap_keys(tab, 450ms, 4)
  expect tab.count(css(".hint")) == 0
}

test "another rope starts a new demonstration, and the same rope doesn't" {
  tab = open_page()
  wait(7s)
  before = count_on(tab)
  tab.click("Heavy rope")
  expect count_on(tab) == before and before > 0
  tab.click("Light cord")
  expect count_on(tab) == 0
  expect tab.texts(css(".segmented [aria-pressed=true]")) == ["Rhyme", "Light cord"]
}

test "the rhyme moves on by a beat with each jump" {
  set_time_limit(120s)
  tab = open_page()
  expect tab.count(css(".rhyme")) == 0
  expect becomes_true(10s, () => count_on(tab) == 1)
  expect tab.texts(css(".rhyme")) == ["Teddy bear, teddy bear, turn around"]
  expect tab.texts(css(".sung")) == ["Teddy bear,"] and tab.has_text(css(".score"), "jump")
  expect becomes_true(5s, () => count_on(tab) == 7)
  expect tab.texts(css(".rhyme")) == ["Teddy bear, teddy bear, touch the ground"]
  expect tab.count(css(".sung")) == 3 and tab.texts(css(".now")) == ["touch the"]
}

test "sound starts off, and turning it on or off doesn't disturb the game" {
  set_time_limit(120s)
  tab = open_page()
  tab.click(each("Rhyme", "Pepper"))
  expect tab.attribute("Sound", "aria-pressed") == "false"
  tab.click("Sound")
  wait(7s)
  expect tab.attribute("Sound", "aria-pressed") == "true" and count_on(tab) > 0
  tab.click("Sound")
  expect tab.attribute("Sound", "aria-pressed") == "false" and count_on(tab) > 0
}

test "the controls fit on a small screen, and the words don't cover each other" {
  set_time_limit(120s)
  (width, height) = each((360, 640), (667, 375), (880, 700))
  tab = open_page()
  tab.resize(width, height)
  wait(7s)
  expect not tab.overflows_horizontally(css("html, .bar, .reading"))
  boxes = tab.bounding_boxes(css("h1, .score, .rhyme, .hint, .gauge, .segmented, .actions"))
  expect boxes.size == 8 and overlapping(boxes) == []
  for box in boxes {
    expect box.x >= 0.0 and box.x + box.width <= F64(width) and box.y + box.height <= F64(height)
  }
}

test "the buttons that have only an icon explain themselves" {
  tab = open_page()
  tab.hover("Chalkboard")
  wait(1s)
  expect tab.texts(role(:tooltip)) == ["Things to try, and how to play"]
}
