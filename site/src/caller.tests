import math { tau }
import test_tabs { BrowserTab, becomes_true, css, wait }
import ./page_helpers {
  announcement, count_on, mark_on, open_page, points_on, tap_keys, tap_to_the_beat,
}

with test_tabs

fn call_on(tab: BrowserTab) -> List<Text> { tab.texts(css(".call, .points, .advice")) }

test "the page opens on Rhyme, and a mouse, a finger or a key changes to a new game of Pepper" {
  set_time_limit(120s)
  tab = open_page()
  wait(7s)
  before = count_on(tab)
  tab.click("Rhyme")
  expect count_on(tab) == before > 0 and tab.attribute("Rhyme", "aria-pressed") == "true"
  expect call_on(tab).is_empty() and announcement(tab) == ""

  match each("mouse", "finger", "key") {
    "mouse" => tab.click("Pepper")
    "finger" => tab.tap("Pepper")
    else => tab.press_in("Pepper", "enter")
  }

  expect count_on(tab) == 0 and call_on(tab) == ["Salt", "0 points"]
  tab.click("Light cord")
  expect tab.texts(css(".segmented [aria-pressed=true]")) == ["Pepper", "Light cord"]
}

test "a new call stands out for two seconds and is announced, and the rhyme stays away" {
  set_time_limit(120s)
  tab = open_page()
  tab.click("Pepper")
  expect announcement(tab) == "Salt: 0.9 turns a second"
  wait(8s)
  expect points_on(tab) == count_on(tab) > 0 and tab.count(css(".rhyme, .new")) == 0
  expect becomes_true(10s, () => count_on(tab) == 12)
  expect call_on(tab) == ["Mustard", "12 points"]
  expect announcement(tab) == "Mustard: 1.1 turns a second"
  wait(1.7s)
  expect tab.count(css(".new .call")) == 1
  wait(0.5s)
  expect tab.count(css(".new .call")) == 0
}

test "a jump that misses the called pace counts, and says what to do" {
  set_time_limit(120s)
  (between_taps, word) = each((667ms, "Faster"), (500ms, "Slower"))
  tab = open_page()
  tab.click("Pepper")
  tap_keys(tab, between_taps, 16)
  expect count_on(tab) > 0 and call_on(tab) == ["Salt", word, "0 points"]
}

test "the mark goes round clockwise at the beat, and there's a pulse every half turn" {
  set_time_limit(120s)
  tab = open_page()
  tab.click("Pepper")
  tab.click("Take the ropes")
  var turns = 0.0, pulses = 0, (mark, pulse) = (mark_on(tab), 100.0)
  for _ in 0..62 {
    wait(1s / 12)
    (next_mark, next_pulse) = (mark_on(tab), tab.bounding_box(css(".pulse")).width)
    turns += mark.angle_to(next_mark) / tau
    if next_pulse > pulse + 1.0 { pulses += 1 }
    (mark, pulse) = (next_mark, next_pulse)
  }

  expect turns.is_near(0.9 * 62.0 / 12.0, 0.1) and pulses == 9
}

test "after a rest the points and the call are kept, and the hint names the call's pace" {
  set_time_limit(300s)
  tab = open_page()
  tab.click("Pepper")
  expect tab.texts(css(".hint strong")) == ["0.9 turns a second. Draw circles to take the ropes"]
  tap_to_the_beat(tab, () => points_on(tab) == 18)
  tab.click("Chalkboard")
  tab.click("Back to the ropes")
  wait(4s)
  expect call_on(tab) == ["Mustard", "18 points"] and tab.count(css(".orbit")) == 0
  expect tab.texts(css(".hint strong")) == ["Your turn: draw circles, at 1.1 turns a second"]
  tap_to_the_beat(tab, () => points_on(tab) != 18)
  expect points_on(tab) == 19
}
