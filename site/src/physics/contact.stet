// Ropes bumping into each other, and into the jumper.
import ../rules/moves { half_width, waiting_distance }
import ../rules/outline { Outline }
import ./rope { Rope, links }
import ./vector { Vec3 }

// Ropes keep a little further apart than their thickness, so that they seldom cut through each
// other within one step.
const rope_clearance = 0.06

// The share of their sliding that two ropes lose in each step that they touch.
const grip = 0.25

// Links further apart than this along their ropes can't meet.
const link_range = 3

// The jumper stops a rope a little way inside her outline.
const body_radius = 0.13

// A rope's beads stop 5 cm short of where she waits. Only a whipped rope stretches that far.
const widest_swing = F64(waiting_distance - half_width - 50) / 1000.0

data Segment { start: Vec3, end: Vec3 }

fn Segment.at(self, share: F64) -> Vec3 { @start.toward(@end, share) }

fn Segment.share_nearest(self, point: Vec3) -> F64 {
  along = @end - @start
  ((point - @start).dot(along) / max(along.dot(along), 1e-12)).clamp(0.0, 1.0)
}

// How far along each of the two segments they come closest.
fn closest_shares(a: Segment, b: Segment) -> (F64, F64) {
  (u, v, between) = (a.end - a.start, b.end - b.start, a.start - b.start)
  skew = u.dot(u) * v.dot(v) - u.dot(v) * u.dot(v)
  on_lines = (u.dot(v) * v.dot(between) - v.dot(v) * u.dot(between)) / max(skew, 1e-12)
  on_b = b.share_nearest(a.at(on_lines.clamp(0.0, 1.0)))
  (a.share_nearest(b.at(on_b)), on_b)
}

// The move that takes a point `apart` from an obstacle out to `clearance`, if it's closer.
fn push_out(apart: Vec3, clearance: F64) -> Vec3? {
  distance = apart.length()
  if not 1e-9 < distance < clearance { return none }
  apart * (clearance / distance - 1.0)
}

fn link_of(rope: Rope, link: Int) -> Segment {
  Segment { start: rope.beads[link].at, end: rope.beads[link + 1].at }
}

fn travel_of(rope: Rope, link: Int, share: F64) -> Vec3 {
  link_of(rope, link).at(share) - rope.beads[link].was.toward(rope.beads[link + 1].was, share)
}

fn move_link(edit rope: Rope, link: Int, share: F64, by: Vec3) {
  // The point between two beads moves less than they do, and this makes up for it.
  leverage = share * share + (1.0 - share) * (1.0 - share)
  rope.beads[link].at += by * ((1.0 - share) / leverage)
  rope.beads[link + 1].at += by * (share / leverage)
}

// The first and last links are left alone, since they end in the turners' hands.
pub fn keep_ropes_apart(edit first: Rope, edit second: Rope) {
  for i in 1..links - 1 {
    for j in max(i - link_range, 1)..min(i + link_range + 1, links - 1) {
      if (first.beads[i].at - second.beads[j].at).length() < 0.36 {
        separate(edit first, i, edit second, j)
      }
    }
  }
}

fn separate(edit first: Rope, i: Int, edit second: Rope, j: Int) {
  (a, b) = (link_of(first, i), link_of(second, j))
  (on_a, on_b) = closest_shares(a, b)
  push = push_out(a.at(on_a) - b.at(on_b), rope_clearance) else return
  sliding = travel_of(first, i, on_a) - travel_of(second, j, on_b)
  move = (push - sliding * grip) / 2.0
  move_link(edit first, i, on_a, move)
  move_link(edit second, j, on_b, -move)
}

pub fn keep_short_of_waiting_places(edit rope: Rope) {
  for edit bead in rope.beads { bead.at.z = bead.at.z.clamp(-widest_swing, widest_swing) }
}

// Returns true if the rope hit her.
pub fn keep_out_of_jumper(edit rope: Rope, body: Outline) -> Bool {
  claim result or identical(rope, old rope)

  z = F64(body.near + body.far) / 2000.0

  // While she's standing there's no room for a rope to slip under her.
  ankles = if body.low == 0 { 0.0 } else { F64(body.low) / 1000.0 + body_radius }
  spine = Segment {
    start: Vec3 { y: ankles, z },
    end: Vec3 { y: F64(body.high) / 1000.0 - body_radius, z },
  }

  var has_hit = false
  for i in 1..links - 1 {
    if rope.beads[i].at.x.abs() > 0.35 { continue }
    link = link_of(rope, i)
    (on_link, on_spine) = closest_shares(link, spine)
    push = push_out(link.at(on_link) - spine.at(on_spine), body_radius) else continue
    move_link(edit rope, i, on_link, push)
    has_hit = true
  }

  has_hit
}
