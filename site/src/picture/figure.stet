// Drawing a child from a pose.
import ../physics/vector { Vec2, Vec3 }
import ./camera { Camera }
import ./head { Head, draw_head }
import ./pen { Pen }

// `size` is 1 for the jumper, who is the smallest.
pub data Outfit { size: F64, top: Literal, stripe: Literal, shorts: Literal, shoes: Literal }

// `facing` is a level unit vector. Each pair has the left one first.
pub data Figure {
  outfit: Outfit,
  head: Head,
  facing: Vec3,
  hips: Vec3,
  neck: Vec3,
  hands: [Vec3; 2],
  feet: [Vec3; 2],
}

pub fn left_of(facing: Vec3) -> Vec3 { Vec3 { x: -facing.z, z: facing.x } }

fn Figure.outward(self, side: Int) -> Vec3 {
  left_of(@facing) * (if side == 0 { 1.0 } else { -1.0 })
}

// A limb of two equal bones, whose joint gives way toward `bend` as its ends come closer.
fn limb(root: Vec3, tip: Vec3, bone: F64, bend: Vec3) -> [Vec3; 3] {
  half = (tip - root).length() / 2.0
  joint = root.toward(tip, 0.5) + bend * max(bone * bone - half * half, 0.0).sqrt()
  [root, joint, tip]
}

fn Figure.arm(self, side: Int) -> [Vec3; 3] {
  shoulder = @neck.toward(@hips, 0.16) + @outward(side) * (0.105 * @outfit.size)
  bend = Vec3 { y: -0.6 } + @outward(side) * 0.6 - @facing * 0.45
  limb(shoulder, @hands[side], 0.195 * @outfit.size, bend)
}

fn Figure.leg(self, side: Int) -> [Vec3; 3] {
  hip = @hips + @outward(side) * (0.052 * @outfit.size)
  ankle = @feet[side] + Vec3 { y: 0.05 * @outfit.size }
  limb(hip, ankle, 0.25 * @outfit.size, @facing * 0.8 + @outward(side) * 0.1)
}

pub fn draw_figure(pen: Pen, camera: Camera, figure: Figure) {
  (far, near) = if figure.outward(0).dot(camera.ahead) > 0.0 { (0, 1) } else { (1, 0) }
  is_facing_viewer = figure.facing.dot(camera.ahead) < -0.6
  if not is_facing_viewer { draw_arm(pen, camera, figure, far) }
  draw_leg(pen, camera, figure, far)
  draw_leg(pen, camera, figure, near)
  draw_body(pen, camera, figure)
  draw_head(pen, camera, figure.head)
  if is_facing_viewer { draw_arm(pen, camera, figure, far) }
  draw_arm(pen, camera, figure, near)
}

// `width` is in meters, for a figure of size 1.
fn draw_part(pen: Pen, camera: Camera, figure: Figure, places: [Vec3], width: F64, color: Str) {
  pixels = width * figure.outfit.size * camera.scale_at(figure.hips)
  pen.line(places.map(place => camera.project(place)), pixels, color)
}

fn draw_arm(pen: Pen, camera: Camera, figure: Figure, side: Int) {
  [shoulder, elbow, hand] = figure.arm(side)
  skin = figure.head.look.skin
  draw_part(pen, camera, figure, [shoulder, elbow, hand], 0.052, skin)
  draw_part(
    pen,
    camera,
    figure,
    [shoulder, shoulder.toward(elbow, 0.5)],
    0.082,
    figure.outfit.stripe,
  )
  draw_hand(pen, camera, figure, side)
}

pub fn draw_hand(pen: Pen, camera: Camera, figure: Figure, side: Int) {
  hand = figure.hands[side]
  radius = 0.037 * figure.outfit.size * camera.scale_at(hand)
  pen.disc(camera.project(hand), radius, figure.head.look.skin)
}

fn draw_leg(pen: Pen, camera: Camera, figure: Figure, side: Int) {
  [hip, knee, ankle] = figure.leg(side)
  outfit = figure.outfit
  heel = figure.feet[side] + Vec3 { y: 0.035 * outfit.size }
  toe = heel + figure.facing * (0.085 * outfit.size)
  draw_part(pen, camera, figure, [hip, knee, ankle], 0.066, figure.head.look.skin)
  draw_part(pen, camera, figure, [ankle.toward(knee, 0.25), ankle], 0.07, "#fff3e0")
  draw_part(pen, camera, figure, [hip, hip.toward(knee, 0.62)], 0.108, outfit.shorts)
  draw_part(pen, camera, figure, [heel, toe], 0.07, outfit.shoes)
}

fn draw_body(pen: Pen, camera: Camera, figure: Figure) {
  (neck, hips) = (camera.project(figure.neck), camera.project(figure.hips))
  meter = figure.outfit.size * camera.scale_at(figure.hips)

  // A body is wider than it is deep.
  half_width = (0.04 + 0.038 * figure.facing.dot(camera.ahead).abs()) * meter
  down = hips - neck
  across = Vec2 { x: down.y, y: -down.x } * (half_width / down.length())
  (chest, waist) = (neck + down * 0.14, neck + down * 0.9)
  pen.line([hips - across * 0.45, hips + across * 0.45], 0.115 * meter, figure.outfit.shorts)
  draw_part(pen, camera, figure, [figure.neck, figure.head.at], 0.06, figure.head.look.skin)
  pen.polygon(
    [chest - across * 0.85, chest + across * 0.85, waist + across, waist - across],
    figure.outfit.top,
  )
  pen.outline(0.07 * meter, figure.outfit.top)
  for share in [0.5, 0.68] {
    middle = neck + down * share
    reach = across * (0.92 + 0.02 * meter / half_width)
    pen.line([middle - reach, middle + reach], 0.026 * meter, figure.outfit.stripe)
  }
}

// The shadow is one stroke, so that it's no darker where its parts overlap.
pub fn draw_shadow(pen: Pen, camera: Camera, figure: Figure, color: Str) {
  ring = [
    Vec3 { y: 0.08 },
    camera.right * 0.08,
    Vec3 { y: -0.08 },
    camera.right * -0.08,
    Vec3 { y: 0.08 },
  ]
  var parts: List<List<Vec3>> = [
    ring.map(offset => figure.head.at + offset),
    [figure.head.at, figure.hips],
  ]
  for side in 0..2 {
    parts.push(figure.arm(side)[..])
    parts.push([figure.arm(side)[0]] + figure.leg(side)[..])
  }

  lines = parts.map(part => part.map(place => camera.project_shadow(place)))
  pen.lines(lines, 0.045 * figure.outfit.size * camera.scale_at(figure.hips), color)
}
