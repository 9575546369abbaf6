// The stage's point of view, which has no perspective. The coin drifts along x, rises along y, and
// spins about z.
import vectors { Vec2, Vec3, vec2, vec3 }
import ../replay { coin_at }
import ../toss { Toss }

const yaw = 0.5
const pitch = 0.48

const rightward = vec3(yaw.cos(), 0.0, yaw.sin())
pub const toward_viewer = vec3(-yaw.sin() * pitch.cos(), pitch.sin(), yaw.cos() * pitch.cos())
const downward = rightward.cross(toward_viewer)

// The scale is in pixels a meter, and the size is the stage's, in pixels.
pub data Camera { focus: Vec3<F64>, scale: F64, size: Vec2<F64> }

// Pulls back as the coin rises, and closes in as it settles.
pub fn Camera.following(toss: Toss, time: F64, size: Vec2<F64>) -> Camera {
  center = steadied_center(toss, time)
  meters_shown = 0.105 + 0.85 * center.y
  Camera {
    focus: vec3(center.x, 0.008 + 0.62 * center.y, 0.0),
    scale: min(size.x, size.y) / meters_shown,
    size,
  }
}

// An average over the nearby moments, so that a bounce doesn't jolt the camera.
fn steadied_center(toss: Toss, time: F64) -> Vec2<F64> {
  var total = vec2(0.0, 0.0), total_weight = 0.0
  for i in -10..=10 {
    weight = F64(11 - i.abs())
    total += coin_at(toss, time + F64(i) * 0.01).center * weight
    total_weight += weight
  }

  total / total_weight
}

pub fn Camera.project(self, point: Vec3<F64>) -> Vec2<F64> {
  @size / 2.0 + @project_offset(point - @focus)
}

pub fn Camera.project_offset(self, offset: Vec3<F64>) -> Vec2<F64> {
  vec2(offset.dot(rightward), offset.dot(downward)) * @scale
}
