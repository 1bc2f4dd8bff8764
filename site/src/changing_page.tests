// Changing ropes, as the page shows it. changing.tests has what it does to the game.
import test_tabs { BrowserTab, becomes_true, css, wait }
import ./page_helpers {
  announcement, best_on, circle, count_on, open_page, points_on, tap_keys, tap_to_the_beat,
}

with test_tabs

const feats = `["arch","double_loop","triple_loop","tangle","whole_rhyme","hundred"]`

// The player has all seven feats, and has taken the ropes.
fn open_as_old_hand() -> BrowserTab {
  tab = open_page()
  tab.store(:local, "records", "\{\"heavy_best\":200,\"light_best\":180,\"feats\":{feats}}")
  tab.store(:local, "points", `{"heavy":150,"light":140}`)
  tab.click("Take the ropes")
  tab
}

fn choices_on(tab: BrowserTab) -> List<Text> { tab.texts(css(".segmented [aria-pressed=true]")) }
fn zone_for_jumping(tab: BrowserTab) -> Text? { tab.attribute(css(".zone.arch"), "style") }

fn rest(tab: BrowserTab) {
  tab.click("Chalkboard")
  tab.click("Back to the ropes")
  wait(2s)
}

// This ends on a tap, with her jumping.
fn tap_to_ten(tab: BrowserTab) {
  while count_on(tab) < 10 { tap_keys(tab, 500ms, 1) }
  tab.press("left")
}

test "the count and the rhyme go on with the new ropes" {
  set_time_limit(300s)
  tab = open_as_old_hand()
  while count_on(tab) < 10 { circle(tab, 1.0, 1) }
  wait(1.5s)
  (kept, sung) = (count_on(tab), tab.count(css(".sung")))
  expect best_on(tab) == "Your best: 200" and kept >= 10
  tab.click("Light cord")
  expect best_on(tab) == "Your best: 180" and count_on(tab) == kept
  expect tab.texts(css(".shape, .tempo")) == ["Slack", "0.0 turns a second"]
  expect tab.count(css(".sung")) == sung
  while count_on(tab) == kept { tap_keys(tab, 450ms, 1) }
  expect count_on(tab) == kept + 1 and tab.count(css(".sung")) == sung % 4 + 1
  tab.click("Chalkboard")
  expect tab.has_text(css("dialog"), "You can change ropes and carry on")
}

test "at 50 points light cord's call is Chili and heavy rope's is Pepper, and each is announced" {
  set_time_limit(600s)
  tab = open_as_old_hand()
  tab.click("Pepper")
  tap_to_the_beat(tab, () => points_on(tab) == 50)
  rest(tab)
  expect tab.texts(css(".call, .points, .to-beat")) == ["Pepper", "50 points", "Best: 150"]
  tab.click("Light cord")
  expect tab.texts(css(".new .call, .points, .to-beat")) == ["Chili", "50 points", "Best: 140"]
  expect announcement(tab) == "Chili: 1.7 turns a second"
  expect tab.texts(css(".hint strong")) == ["Your turn: draw circles, at 1.7 turns a second"]
  wait(2.2s)
  expect tab.count(css(".new")) == 0
  tab.click("Heavy rope")
  expect tab.texts(css(".call, .points")) == ["Pepper", "50 points"]
  expect announcement(tab) == "Pepper: 1.5 turns a second"
}

test "a change that leaves the call alone announces nothing" {
  set_time_limit(300s)
  tab = open_as_old_hand()
  tab.click("Pepper")
  tab.click("Light cord")
  tap_to_the_beat(tab, () => points_on(tab) == 18)
  rest(tab)
  tab.click("Heavy rope")
  for _ in 0..6 {
    expect announcement(tab) == "Mustard: 1.1 turns a second" and tab.count(css(".new")) == 0
    wait(1s / 12)
  }

  expect tab.texts(css(".call, .points, .to-beat")) == ["Mustard", "18 points", "Best: 150"]
}

test "only the button shows the choice until she has hopped out, and it can be called off" {
  set_time_limit(300s)
  tab = open_as_old_hand()
  tap_to_ten(tab)
  heavy_zone = zone_for_jumping(tab)
  tab.press_in("Light cord", "enter")
  expect choices_on(tab) == ["Rhyme", "Light cord"]
  wait(250ms)
  expect tab.texts(css(".remark")) == ["I'm out!"]
  expect best_on(tab) == "Your best: 200" and zone_for_jumping(tab) == heavy_zone

  (last, best) = each(("Light cord", "Your best: 180"), ("Heavy rope", "Your best: 200"))
  tab.press_in(last, "enter")
  wait(2.75s)
  expect choices_on(tab) == ["Rhyme", last] and best_on(tab) == best and count_on(tab) >= 10
  expect (zone_for_jumping(tab) == heavy_zone) == (last == "Heavy rope")
  expect tab.texts(css(".remark")) == ["Turn them for me!"]
}

test "a new game has the rope that was last chosen, and a demonstration still starts over" {
  set_time_limit(300s)
  tab = open_as_old_hand()
  tap_to_ten(tab)
  tab.press_in("Light cord", "enter")
  if each(true, false) {
    tab.press_in("Pepper", "enter")
    expect count_on(tab) == 0 and best_on(tab) == "Your best: 180"
  }

  tab.press_in("Show me", "enter")
  expect count_on(tab) == 0 and choices_on(tab)[1] == "Light cord"
  expect becomes_true(20s, () => count_on(tab) == 10)
  tab.click("Heavy rope")
  expect count_on(tab) == 0 and best_on(tab) == "Demonstration"
  tab.click("Take the ropes")
  expect best_on(tab) == "Your best: 200"
}

test "a count that's carried to the other rope isn't that rope's best" {
  set_time_limit(300s)
  tab = open_page()
  tap_to_ten(tab)
  rest(tab)
  with_heavy = count_on(tab)
  tab.click("Light cord")
  wait(1s)
  expect best_on(tab) == "Your best: 0"
  while count_on(tab) < 24 { tap_keys(tab, 450ms, 1) }
  with_light = count_on(tab) - with_heavy
  tab.reload()
  tab.click("Chalkboard")
  expect tab.texts(css(".bests"))
    == ["Your best is {with_heavy} with heavy rope, and {with_light} with light cord."]
  expect tab.texts(css(".done strong")) == ["A smooth arch", "The whole rhyme"]
}
