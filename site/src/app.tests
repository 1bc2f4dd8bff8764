import test_tabs { css, open_tab, role, wait }
import ./physics/rope { hand_height }
import ./physics/vector { Vec3 }

with test_tabs

const yard_canvas = role(:img, "The yard")

test "the page has its name, and draws a rope that starts from the player's hand" {
  tab = open_tab("/")
  expect tab.texts(css("h1")) == ["Turning the Long Ropes"]
  wait(17ms)
  wait(17ms)
  box = tab.bounding_box(yard_canvas)
  hand = Camera(box.width, box.height).project(Vec3 { x: -2.0, y: hand_height, z: -0.16 })
  expect any dx in -20..20 {
    tab.color_at(yard_canvas, hand.x + F64(dx), hand.y + 4.0).r > 200
  }
}
