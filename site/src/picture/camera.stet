// The view of the yard, from a little behind the player's right shoulder.
import ../physics/vector { Vec2, Vec3, ramp }

const distance = 7.6
const eye_height = 1.85

// All of these stay in the picture: both turners, the top of an arch and both waiting places.
const landmarks = [
  Vec3 { x: -2.85, z: 0.3 },
  Vec3 { x: -2.6, z: -0.4 },
  Vec3 { x: 2.8, z: -0.4 },
  Vec3 { y: 2.4 },
  Vec3 { z: -2.15 },
  Vec3 { z: 2.15 },
]

// Screen positions are in CSS pixels, with y pointing down.
pub data Camera {
  width: F64,
  height: F64,
  hint_room: F64,
  right: Vec3,
  ahead: Vec3,
  focal_length: F64 = 1.0,

  // The point on the horizon that's straight ahead.
  center: Vec2 = Vec2 {},
}

// On a narrow screen the camera swings round to look along the ropes, so that they stay large,
// and leaves room below them for a thumb to circle in. On any screen, everyone keeps above the
// bottom `hint_room` pixels.
pub fn Camera.new(width: F64, height: F64, hint_room: F64 = 0.0) -> Camera {
  wideness = ramp(width / height, 0.6, 1.4)
  yaw = (52.0 - 27.0 * wideness).to_radians()
  var camera = Camera {
    width,
    height,
    hint_room,
    right: Vec3 { x: yaw.cos(), z: -yaw.sin() },
    ahead: Vec3 { x: yaw.sin(), z: yaw.cos() },
  }

  (least, most) = bounds_of(landmarks.map(place => camera.project(place)))
  size = most - least
  zoom = min(0.95 * width / size.x, min(0.8 * height, 0.95 * (height - hint_room)) / size.y)
  spare_height = height - size.y * zoom
  sky = min(spare_height * (0.56 + 0.28 * wideness), spare_height - hint_room)
  camera.focal_length = zoom
  camera.center = Vec2 { x: width / 2.0 - (least.x + most.x) / 2.0 * zoom, y: sky - least.y * zoom }

  camera
}

fn bounds_of(points: [Vec2]) -> (Vec2, Vec2) {
  var least = points[0], most = points[0]
  for point in points {
    least = Vec2 { x: min(least.x, point.x), y: min(least.y, point.y) }
    most = Vec2 { x: max(most.x, point.x), y: max(most.y, point.y) }
  }

  (least, most)
}

pub fn Camera.depth_of(self, place: Vec3) -> F64 { distance + place.dot(@ahead) }

// Pixels to a meter, for something that's at this place.
pub fn Camera.scale_at(self, place: Vec3) -> F64 { @focal_length / @depth_of(place) }

pub fn Camera.project(self, place: Vec3) -> Vec2 {
  @center + Vec2 { x: place.dot(@right), y: eye_height - place.y } * @scale_at(place)
}

// The sun is low and behind the yard, so shadows fall toward the viewer.
pub fn Camera.project_shadow(self, place: Vec3) -> Vec2 {
  @project(Vec3 { ..place - (@ahead * 0.55 + @right * 0.42) * place.y, y: 0.0 })
}
