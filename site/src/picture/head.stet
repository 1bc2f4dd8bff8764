// Drawing a head, which can face any way.
import ../physics/vector { Vec2, Vec3 }
import ./camera { Camera }
import ./pen { Pen }

const ink = "#2a1526"

pub type Hairstyle = puffs | cap | ponytail
pub type Mood = calm | happy | startled

pub data Look { skin: Literal, hair: Literal, style: Hairstyle, trim: Literal }

// `bounce` is how far the loose hair has swung up, in meters.
pub data Head { look: Look, at: Vec3, radius: F64, facing: Vec3, mood: Mood, bounce: F64 }

// The head on the screen. `turn` is how far the face points to the right, and `toward` how far it
// points at the viewer, each from -1 to 1.
data Portrait { center: Vec2, radius: F64, turn: F64, toward: F64 }

// A point on the head, which is `round` radians from the nose and `down` radii below its middle.
fn Portrait.point(self, round: F64, down: F64, out: F64 = 1.0) -> Vec2 {
  @center + Vec2 { x: (@turn * round.cos() + @toward * round.sin()) * out, y: down } * @radius
}

fn Portrait.shows(self, round: F64) -> Bool { @toward * round.cos() - @turn * round.sin() > -0.05 }

pub fn draw_head(pen: Pen, camera: Camera, head: Head) {
  portrait = Portrait {
    center: camera.project(head.at),
    radius: head.radius * camera.scale_at(head.at),
    turn: head.facing.dot(camera.right),
    toward: -head.facing.dot(camera.ahead),
  }

  draw_loose_hair(pen, portrait, head)
  pen.disc(portrait.point(0.0, -0.06, out: -0.06), portrait.radius * 1.04, head.look.hair)
  draw_skin(pen, portrait, head.look)
  draw_features(pen, portrait, head.mood)
  if head.look.style == :cap { draw_cap(pen, portrait, head.look) }
}

// The face slides off the edge of the head as it turns away.
fn draw_skin(pen: Pen, portrait: Portrait, look: Look) {
  shift = portrait.turn.sign() * 0.62 * (1.0 - portrait.toward).pow(1.5)
  face = portrait.center + Vec2 { x: shift, y: 0.36 } * portrait.radius
  pen.inside_disc(portrait.center, portrait.radius, () => {
    pen.oval(face, portrait.radius * 0.98, portrait.radius * 0.9, look.skin)
  })
}

fn draw_features(pen: Pen, portrait: Portrait, mood: Mood) {
  radius = portrait.radius
  for round in [-0.42, 0.42] {
    if not portrait.shows(round) { continue }
    eye = portrait.point(round, 0.08, out: 0.86)
    pen.disc(portrait.point(round * 1.6, 0.42, out: 0.76), 0.15 * radius, "rgb(255 110 110 / 0.35)")
    if mood == :startled { pen.disc(eye, 0.2 * radius, "white") }
    pen.oval(eye, 0.095 * radius, 0.125 * radius, ink)
    pen.disc(eye + Vec2 { x: 0.03, y: -0.05 } * radius, 0.035 * radius, "white")
  }

  if not portrait.shows(0.0) { return }
  (left, right) = (portrait.point(-0.3, 0.48, out: 0.76), portrait.point(0.3, 0.48, out: 0.76))
  match mood {
    :calm => pen.curve(left, portrait.point(0.0, 0.68, out: 0.76), right, 0.07 * radius, ink)
    :happy => {
      pen.curve(left, portrait.point(0.0, 0.98, out: 0.76), right, 0.06 * radius, ink)
      pen.fill("#fff8f0")
    }
    :startled => pen.oval(portrait.point(0.0, 0.6, out: 0.72), 0.12 * radius, 0.16 * radius, ink)
  }
}

fn draw_loose_hair(pen: Pen, portrait: Portrait, head: Head) {
  (radius, lifted) = (portrait.radius, head.bounce / head.radius)
  match head.look.style {
    :puffs => for round in [-1.9, 1.9] {
      pen.disc(portrait.point(round, -0.72 - lifted, out: 1.05), 0.5 * radius, head.look.hair)
      pen.disc(portrait.point(round, -0.6, out: 0.82), 0.27 * radius, head.look.trim)
    }
    :ponytail => {
      root = portrait.point(0.0, -0.65, out: -0.9)
      bend = portrait.point(0.0, -0.9, out: -1.9)
      tip = portrait.point(0.0, 0.6 - lifted, out: -1.65 - lifted)
      pen.curve(root, bend, tip, 0.55 * radius, head.look.hair)
      pen.disc(root, 0.34 * radius, head.look.trim)
    }
    :cap => {}
  }
}

fn draw_cap(pen: Pen, portrait: Portrait, look: Look) {
  radius = portrait.radius
  pen.inside_disc(portrait.point(0.0, -0.08, out: -0.04), radius * 1.08, () => {
    pen.oval(portrait.center - Vec2 { y: radius }, 2.0 * radius, 0.85 * radius, look.trim)
  })

  peak = [portrait.point(0.0, -0.3, out: 0.6), portrait.point(0.0, -0.26, out: 1.65)]
  pen.line(peak, 0.2 * radius, look.trim)
}
