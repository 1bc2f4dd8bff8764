// The schoolyard at sunset. None of it moves, so it's painted once for each size of window.
import math { tau }
import random { Rng }
import ../physics/vector { Vec2, Vec3 }
import ../rules/moves { waiting_distance }
import ./camera { Camera }
import ./pen { Pen }

const chalk = "#fff3e0"
const bulb_colors = ["255 214 130", "255 160 140", "255 236 190"]

// The scenery stands behind a wall. `foot` is how far down the screen that meets the ground, and
// `meter` is how many pixels make a meter there.
data Street { width: F64, foot: F64, meter: F64 }

pub fn paint_backdrop(pen: Pen, camera: Camera) {
  wall = camera.ahead * 7.0
  street = Street {
    width: camera.width,
    foot: camera.project(wall).y,
    meter: camera.scale_at(wall),
  }

  var rng = random.new(11)
  paint_sky(pen, street, edit rng)
  paint_houses(pen, street, 2.15, "#ad5f88", edit rng)
  paint_houses(pen, street, 1.6, "#744678", edit rng)
  paint_trees(pen, street, edit rng)
  paint_wall(pen, street, edit rng)
  paint_lights(pen, street)
  paint_ground(pen, camera, street, edit rng)
  pen.faded(0.3, () => paint_chalk(pen, camera))
}

fn between(edit rng: Rng, low: F64, high: F64) -> F64 { low + (high - low) * rng.float() }

fn paint_sky(pen: Pen, street: Street, edit rng: Rng) {
  skyline = street.foot - 1.95 * street.meter
  pen.band(0.0, skyline, ["#2b2a63", "#54397f", "#a9548a", "#f58a74", "#ffc98a"])
  pen.rectangle(0.0, skyline - 1.0, street.width, street.foot - skyline + 1.0, "#ffc98a")
  for _ in 0..50 {
    star = Vec2 { x: rng.float() * street.width, y: rng.float() * skyline * 0.4 }
    pen.disc(star, between(edit rng, 0.4, 1.1), "rgb(255 240 230 / {0.7 - star.y / skyline * 1.6})")
  }

  sun = Vec2 { x: street.width * 0.62, y: skyline - 0.6 * street.meter }
  pen.glow(sun, Vec2 { x: 5.0, y: 2.2 } * street.meter, "255 214 150", 0.75)
  pen.disc(sun, 0.42 * street.meter, "#fff0c8")
  for _ in 0..9 {
    cloud = Vec2 { x: rng.float() * street.width, y: skyline * between(edit rng, 0.42, 0.8) }
    size = Vec2 { x: between(edit rng, 1.2, 2.6), y: 0.11 } * street.meter
    pen.glow(cloud, size, "255 190 170", 0.55)
  }
}

// A terrace whose roofs are about `tall` meters above the foot of the wall.
fn paint_houses(pen: Pen, street: Street, tall: F64, color: Str, edit rng: Rng) {
  meter = street.meter
  var left = -0.3 * meter
  while left < street.width {
    width = between(edit rng, 0.55, 1.05) * meter
    top = street.foot - (tall + between(edit rng, -0.1, 0.5)) * meter
    pen.rectangle(left, top, width + 1.0, street.foot - top, color)
    paint_roof(pen, Vec2 { x: left, y: top }, width, meter, color, edit rng)
    paint_windows(pen, Vec2 { x: left, y: top }, width, meter, edit rng)
    left += width
  }
}

fn paint_roof(pen: Pen, corner: Vec2, width: F64, meter: F64, color: Str, edit rng: Rng) {
  chimney = corner.x + width * between(edit rng, 0.15, 0.7)
  pen.rectangle(chimney, corner.y - 0.16 * meter, 0.08 * meter, 0.17 * meter, color)
  if rng.chance(0.4) {
    eaves = corner + Vec2 { y: 1.0 }
    ridge = corner + Vec2 { x: width / 2.0, y: -0.22 * meter }
    pen.polygon([eaves, ridge, eaves + Vec2 { x: width }], color)
  } else {
    pen.rectangle(corner.x - 0.025 * meter, corner.y, width + 0.05 * meter, 0.05 * meter, color)
  }
}

fn paint_windows(pen: Pen, corner: Vec2, width: F64, meter: F64, edit rng: Rng) {
  for row in 0..4 {
    for column in 1..=3 {
      x = corner.x + width * F64(column) / 4.0 - 0.035 * meter
      y = corner.y + (0.14 + 0.24 * F64(row)) * meter
      color = if rng.chance(0.22) { "rgb(255 220 150 / 0.8)" } else { "rgb(60 30 80 / 0.16)" }
      pen.rectangle(x, y, 0.07 * meter, 0.12 * meter, color)
    }
  }
}

fn paint_trees(pen: Pen, street: Street, edit rng: Rng) {
  meter = street.meter
  var x = 0.3 * meter
  while x < street.width + meter {
    crown = Vec2 { x, y: street.foot - between(edit rng, 0.85, 1.25) * meter }
    for color in ["#5d3f70", "#4b3665"] {
      for _ in 0..12 {
        offset = Vec2.at_angle(rng.float() * tau) * (between(edit rng, 0.1, 0.42) * meter)
        pen.disc(
          crown + Vec2 { ..offset, x: offset.x * 1.6 },
          between(edit rng, 0.14, 0.27) * meter,
          color,
        )
      }
    }

    x += between(edit rng, 1.5, 3.4) * meter
  }
}

fn paint_wall(pen: Pen, street: Street, edit rng: Rng) {
  (brick, course) = (0.26 * street.meter, 0.095 * street.meter)
  courses = 8
  top = street.foot - F64(courses) * course
  pen.rectangle(0.0, top, street.width, street.foot - top, "#452c55")
  for row in 0..courses {
    var x = -F64(row % 2) * brick / 2.0
    while x < street.width {
      color = "hsl({between(edit rng, 292.0, 312.0)} 26% {between(edit rng, 26.0, 30.0)}%)"
      pen.rectangle(x, top + F64(row) * course, brick * 0.95, course * 0.86, color)
      x += brick
    }
  }

  pen.rectangle(0.0, top - 0.6 * course, street.width, 0.6 * course, "#74486f")
  pen.rectangle(0.0, top - 0.6 * course, street.width, 0.14 * course, "#e8977f")
}

// Strings of bulbs hang in swags along the wall, between poles.
fn paint_lights(pen: Pen, street: Street) {
  (meter, bulbs) = (street.meter, 12)
  swag = 5.2 * meter
  top = street.foot - 2.95 * meter
  var left = (street.width / 2.0 - swag / 2.0).floor_mod(swag) - swag
  while left < street.width {
    pen.line(
      [Vec2 { x: left, y: top }, Vec2 { x: left, y: street.foot - 0.8 * meter }],
      0.04 * meter,
      "#3a2850",
    )
    wire = List.filled_by(bulbs + 1, i => {
      share = F64(i) / F64(bulbs)
      Vec2 { x: left + swag * share, y: top + 1.9 * meter * share * (1.0 - share) }
    })

    pen.line(wire, 0.012 * meter, "#3a2850")
    for i in 1..bulbs {
      bulb = wire[i] + Vec2 { y: 0.04 * meter }
      pen.glow(bulb, Vec2 {} + 0.2 * meter, bulb_colors[i % bulb_colors.size], 0.6)
      pen.disc(bulb, 0.032 * meter, "#fff6dc")
    }

    left += swag
  }
}

fn paint_ground(pen: Pen, camera: Camera, street: Street, edit rng: Rng) {
  pen.band(street.foot, camera.height, ["#3d2f55", "#584570", "#4a3c66", "#2f2849"])
  meter = camera.scale_at(Vec3 {})
  pen.glow(camera.project(Vec3 {}), Vec2 { x: 4.2, y: 0.95 } * meter, "255 170 130", 0.3)
  for _ in 0..1400 {
    y = between(edit rng, street.foot, camera.height)
    size = 0.6 + 1.4 * (y - street.foot) / (camera.height - street.foot)
    color = if rng.chance(0.5) { "rgb(255 225 210 / 0.1)" } else { "rgb(20 10 40 / 0.18)" }
    pen.rectangle(rng.float() * street.width, y, size * 1.6, size, color)
  }
}

// Rings mark where she jumps and where she waits, and someone has left a game of hopscotch.
fn paint_chalk(pen: Pen, camera: Camera) {
  waiting = F64(waiting_distance) / 1000.0
  for (z, radius) in [(0.0, 0.5), (-waiting, 0.28), (waiting, 0.28)] {
    ring = List.filled_by(41, i => Vec2 { y: z } + Vec2.at_angle(tau * F64(i) / 40.0) * radius)
    chalk_line(pen, camera, ring, chalk)
  }

  squares = [
    (0.0, 0.0), (1.0, 0.0), (2.0, -0.5), (2.0, 0.5), (3.0, 0.0), (4.0, -0.5), (4.0, 0.5),
    (5.0, 0.0),
  ]
  corners = [(0.0, 0.0), (1.0, 0.0), (1.0, 1.0), (0.0, 1.0), (0.0, 0.0)]
  for i, (along, across) in squares {
    square = corners.map(
      ((x, y)) => Vec2 { x: -4.1, y: 2.0 } + Vec2 { x: along + x, y: across + y } * 0.45
    )
    chalk_line(pen, camera, square, ["#ffd98a", "#9fe8e0", "#ffb0c4"][i % 3])
  }
}

// `points` are on the ground, with x along the ropes and y across them.
fn chalk_line(pen: Pen, camera: Camera, points: [Vec2], color: Str) {
  line = points.map(point => camera.project(Vec3 { x: point.x, z: point.y }))
  pen.line(line, 0.013 * camera.scale_at(Vec3 {}), color)
}
