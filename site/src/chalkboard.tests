import test_tabs { BrowserTab, becomes_true, css, wait }
import ./page_helpers { best_on, circle, count_on, open_page, points_on, tap_keys, tap_to_the_beat }

with test_tabs

// Opens the page with each of these texts saved under its key.
fn open_with(saved: [(Str, Str)]) -> BrowserTab {
  tab = open_page()
  for (key, text) in saved { tab.store(:local, key, text) }
  tab.reload()
  tab
}

test "a demonstration sets no records" {
  tab = open_page()
  wait(7s)
  expect count_on(tab) > 0 and best_on(tab) == "Demonstration"
  tab.click("Take the ropes")
  wait(1s)
  expect best_on(tab) == "Your best: 0" and tab.texts(css(".done-count")) == ["0/7"]
}

test "a touch resets the count but not the best, which is kept for that rope after a reload" {
  set_time_limit(120s)
  tab = open_page()
  tap_keys(tab, 450ms, 20)
  reached = count_on(tab)
  expect reached > 5 and best_on(tab) == "Your best: {reached}"

  // A sudden rush may give her more jumps before it trips her.
  var best = reached
  for _ in 0..12 {
    tap_keys(tab, 130ms, 1)
    best = max(best, count_on(tab))
  }

  expect count_on(tab) == 0 and best_on(tab) == "Your best: {best}"

  tab.reload()
  tab.click("Take the ropes")
  expect best_on(tab) == "Your best: {best}"
  tab.click("Light cord")
  expect best_on(tab) == "Your best: 0"
  tab.click("Chalkboard")
  expect tab.texts(css(".bests")) == ["Your best is {best} with heavy rope, and 0 with light cord."]
}

test "a shape is chalked up once, even if the browser can't save it" {
  set_time_limit(120s)
  tab = open_page()
  tab.set_storage_full(each(false, true))
  tap_keys(tab, 500ms, 9)
  expect tab.count(css(".toast"), showing: "Chalked up: a smooth arch") == 1
  tab.click("Chalkboard")
  expect tab.is_focused(css("h2"))
  expect tab.texts(css(".done strong")) == ["A smooth arch"]
  tab.click("Back to the ropes")
  expect tab.count(css("dialog")) == 0 and tab.texts(css(".done-count")) == ["1/7"]
}

test "resting after 30 taps leaves the ropes slack, and earns no tangle" {
  set_time_limit(300s)
  tab = open_page()
  tap_keys(tab, 500ms, 29)
  tab.press("right")
  at_last_tap = count_on(tab)
  for _ in 0..20 {
    wait(250ms)
    expect not tab.texts(css(".shape, .remark"))
      .any(it => it is "Wild tangle" | "What a tangle!" | "Oops!")
  }

  expect tab.texts(css(".shape")) == ["Slack"] and count_on(tab) >= at_last_tap > 15
  tab.click("Chalkboard")
  expect tab.texts(css(".done strong")) == ["A smooth arch"]
}

test "tapping in bursts, as the chalkboard says, chalks up a tangle, which stays" {
  set_time_limit(300s)
  tab = open_page()
  for _ in 0..8 {
    tap_keys(tab, 500ms, 4)
    wait(1.5s)
  }

  tab.reload()
  tab.click("Chalkboard")
  expect tab.texts(css(".done strong")).has("A wild tangle")
  expect tab.has_text(css("dialog"), "tap in bursts")
}

test "opening the chalkboard lets her out with her count, and it says that you can rest" {
  set_time_limit(300s)
  tab = open_page()
  tab.click("Take the ropes")
  circle(tab, 1.0, 11)
  before = count_on(tab)
  expect before >= 12
  tab.press_in("Chalkboard", "enter")
  expect tab.has_text(css("dialog"), "You can stop for a rest")
  wait(5s)
  tab.click("Back to the ropes")
  expect count_on(tab) >= before and tab.texts(css(".remark")) == ["Turn them for me!"]
}

test "opening the chalkboard ends the taps at once, and doesn't stop a demonstration" {
  set_time_limit(120s)
  tab = open_page()
  tab.click("Chalkboard")
  wait(7s)
  expect count_on(tab) > 0
  tab.click("Back to the ropes")

  tap_keys(tab, 450ms, 16)
  tab.press("left")
  tab.click("Chalkboard")
  wait(250ms)
  expect tab.texts(css(".remark")) == ["I'm out!"]
}

test "two tabs that play at once keep each other's records" {
  set_time_limit(300s)
  (heavy, light) = (open_page(), open_page())
  light.click("Light cord")
  for i in 0..16 {
    for tab in [heavy, light] {
      tab.press(if i % 2 == 0 { "left" } else { "right" })
    }

    wait(450ms)
  }

  (heavy_count, light_count) = (count_on(heavy), count_on(light))
  expect heavy_count > 0 and light_count > 0
  heavy.close()
  light.reload()
  light.click("Chalkboard")
  expect light.texts(css(".bests"))
    == ["Your best is {heavy_count} with heavy rope, and {light_count} with light cord."]
  expect light.texts(css(".done strong")) == ["A smooth arch"]
}

// No page has ever listed Salt to pepper among the feats under this key.
test "saved records that can't be read don't stop the game" {
  text = each("not a record", `{"heavy_best":30,"light_best":0,"feats":["salt_to_pepper"]}`)
  tab = open_with([("records", text)])
  tab.click("Take the ropes")
  expect best_on(tab) == "Your best: 0"
}

fn best_points_on(tab: BrowserTab) -> List<Text> { tab.texts(css(".to-beat")) }

// This is just what the page saved before it had Pepper.
const old_records = `{"heavy_best":30,"light_best":0,"feats":["arch","whole_rhyme"]}`

test "records from before Pepper are kept, and a game of Rhyme scores no points" {
  set_time_limit(300s)
  tab = open_with([("records", old_records)])
  tab.click("Take the ropes")
  expect best_on(tab) == "Your best: 30" and tab.texts(css(".done-count")) == ["2/7"]
  while count_on(tab) < 40 { tap_keys(tab, 556ms, 1) }
  expect best_on(tab) == "Your best: {count_on(tab)}"
  tab.click("Pepper")
  expect best_points_on(tab) == ["Best: 0"] and tab.stored_keys(:local) == ["records"]
}

test "a touch resets the points but not their best, which is kept for that rope after a reload" {
  set_time_limit(300s)
  tab = open_page()
  tab.click("Pepper")
  tap_to_the_beat(tab, () => points_on(tab) == 15)

  // A sudden rush may give her more points before it trips her.
  var best = 15
  for _ in 0..12 {
    tap_keys(tab, 130ms, 1)
    best = max(best, points_on(tab))
  }

  expect count_on(tab) == 0 and tab.texts(css(".call, .points")) == ["Salt", "0 points"]
  tab.reload()
  tab.click("Pepper")
  expect best_points_on(tab) == ["Best: {best}"]
  tab.click("Light cord")
  expect best_points_on(tab) == ["Best: 0"]
  tab.click("Chalkboard")
  expect tab.texts(css(".best-points"))
    == ["Your best points are {best} with heavy rope, and 0 with light cord."]
}

test "following the beat to 48 points chalks up Salt to pepper, and counts for the old records" {
  set_time_limit(600s)
  tab = open_page()
  tab.click("Pepper")
  tab.click("Light cord")
  tap_to_the_beat(tab, () => points_on(tab) == 47)
  expect tab.texts(css(".done-count")) == ["2/7"]
  tap_to_the_beat(tab, () => points_on(tab) == 48)
  expect tab.count(css(".toast"), showing: "Chalked up: salt to pepper") == 1
  expect tab.texts(css(".call")) == ["Chili"] and tab.stored(:local, "salt_to_pepper") is none

  // The page from before Pepper can still read all of its records, and has no others to overwrite.
  expect tab.stored(:local, "records")
    == "\{\"heavy_best\":0,\"light_best\":{count_on(tab)},\"feats\":[\"arch\",\"whole_rhyme\"]}"
  tab.reload()
  tab.click("Chalkboard")
  expect tab.texts(css(".done strong")) == ["A smooth arch", "The whole rhyme", "Salt to pepper"]
  expect tab.has_text(css("dialog"), "In Pepper the pace is called")
}

test "48 points with both ropes together chalk up Salt to pepper once, and each rope's share" {
  set_time_limit(600s)
  tab = open_page()
  tab.click("Pepper")
  tap_to_the_beat(tab, () => points_on(tab) == 40)
  tab.press_in("Light cord", "enter")
  wait(3s)
  expect points_on(tab) == 40 and best_points_on(tab) == ["Best: 0"]
  tap_to_the_beat(tab, () => points_on(tab) == 47)
  expect tab.texts(css(".done-count")) == ["2/7"]
  tap_to_the_beat(tab, () => points_on(tab) == 48)
  wait(250ms)
  expect tab.count(css(".toast"), showing: "Chalked up: salt to pepper") == 1
  tab.reload()
  tab.click("Chalkboard")
  expect tab.texts(css(".done strong")) == ["A smooth arch", "The whole rhyme", "Salt to pepper"]
  expect tab.stored(:local, "points") == `{"heavy":40,"light":8}`
}

const shared_points = `{"heavy":40,"light":8}`

test "best points that add up to 48 aren't Salt to pepper, unless it's saved too" {
  tab = open_with([("points", shared_points)])
  tab.click("Chalkboard")
  expect tab.texts(css(".done-count, .done strong, .best-points"))
    == ["0/7", "Your best points are 40 with heavy rope, and 8 with light cord."]
  tab.store(:local, "salt_to_pepper", "true")
  expect tab.texts(css(".done-count, .done strong")) == ["1/7", "Salt to pepper"]
}

test "48 best points with one rope are Salt to pepper, with nothing more saved" {
  tab = open_with([("points", `{"heavy":48,"light":0}`)])
  tab.click("Chalkboard")
  wait(1s)
  expect tab.texts(css(".done-count, .done strong")) == ["1/7", "Salt to pepper"]
  expect tab.stored_keys(:local) == ["points"]
}

test "Salt to pepper that took both ropes isn't announced again for one, and stays saved" {
  set_time_limit(600s)
  tab = open_with([("points", shared_points), ("salt_to_pepper", "true")])
  tab.click("Pepper")
  tap_to_the_beat(tab, () => {
    expect tab.count(css(".toast"), showing: "salt to pepper") == 0
    points_on(tab) == 48
  })

  expect tab.texts(css(".done-count")) == ["3/7"]
  expect tab.stored(:local, "points") == `{"heavy":48,"light":8}`
  expect tab.stored(:local, "salt_to_pepper") == "true"
}

test "each key is read by itself, and is only saved when it has something to gain" {
  set_time_limit(300s)
  tab = open_with([
    ("records", old_records),
    ("points", "nonsense"),
    ("salt_to_pepper", "nonsense"),
  ])
  tab.click("Chalkboard")
  expect tab.texts(css(".done-count, .bests, .best-points")) == [
    "2/7",
    "Your best is 30 with heavy rope, and 0 with light cord.",
    "Your best points are 0 with heavy rope, and 0 with light cord.",
  ]
  tab.click("Back to the ropes")
  tab.click("Pepper")
  tap_to_the_beat(tab, () => points_on(tab) == 3)
  expect tab.stored(:local, "points") == `{"heavy":3,"light":0}`
  expect tab.stored(:local, "records") == old_records
  expect tab.stored(:local, "salt_to_pepper") == "nonsense"
}

test "a demonstration of Pepper saves nothing, and taking the ropes starts again at Salt" {
  set_time_limit(300s)
  tab = open_page()
  tab.click("Take the ropes")
  tab.click("Pepper")
  tab.click("Show me")
  expect becomes_true(45s, () => points_on(tab) >= 48)
  expect tab.texts(css(".call")) == ["Pepper"] and tab.stored_keys(:local).is_empty()
  tab.click("Take the ropes")
  expect count_on(tab) == 0
  expect tab.texts(css(".call, .points, .to-beat")) == ["Salt", "0 points", "Best: 0"]
}

test "another tab's better points aren't lowered by this one's game" {
  set_time_limit(300s)
  tab = open_page()
  tab.click("Pepper")
  tap_to_the_beat(tab, () => points_on(tab) == 1)
  tab.store(:local, "points", `{"heavy":50,"light":7}`, is_heard: each(false, true))
  tap_to_the_beat(tab, () => points_on(tab) == 3)
  expect tab.stored(:local, "points") == `{"heavy":50,"light":7}`
  expect best_points_on(tab) == ["Best: 50"]
  expect tab.count(css(".toast"), showing: "salt to pepper") == 0
}

test "all of the way back shows without scrolling, in any window, and the writing can all be read" {
  set_time_limit(120s)
  tab = open_page()
  for (width, height) in [(900, 600), (390, 800), (800, 380), (320, 280), (1920, 1080)] {
    tab.resize(width, height)
    tab.click("Chalkboard")
    wait(500ms)
    (board, button) = (tab.bounding_box(css("dialog")), tab.bounding_box("Back to the ropes"))

    // The board's frame is 8 pixels wide.
    expect board.y >= 0.0 and board.y + board.height <= F64(height)
    expect board.x >= 0.0 and board.x + board.width <= F64(width)
    expect button.y > board.y and button.y + button.height <= board.y + board.height - 8.0
    tab.scroll_by(css(".writing"), 0.0, 2000.0)
    wait(500ms)
    last_line = tab.bounding_box(css(".best-points"))
    expect last_line.y > board.y and last_line.y + last_line.height <= button.y
    tab.click("Back to the ropes")
  }
}
