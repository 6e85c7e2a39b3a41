// How the child holds herself. She's a flat figure that faces you, measured in meters from her
// feet.
import ../yard/space { Point }

// The joint is an elbow or a knee, and the end is a hand or a foot.
pub data Limb { joint: Point, end: Point }
pub Limb is vector

// Limbs are listed from your left. `press` is how hard she leans into the cloth, from 0 to 1, and
// `turn` goes from -1 when she looks to your left to 1 when she looks to your right.
pub data Pose {
  head: Point,
  hips: Point,
  arms: [Limb; 2],
  legs: [Limb; 2],
  press: F64 = 0.0,
  turn: F64 = 0.0,
}

pub Pose is vector

pub const head_radius = 0.15

pub fn Pose.neck(self) -> Point { @head + (@hips - @head) * 0.36 }

pub fn Pose.shoulder(self, side: Int) -> Point { @neck() + at(0.095 * outward(side), -0.03) }

pub fn Pose.hip(self, side: Int) -> Point { @hips + at(0.06 * outward(side), 0.0) }

// This is -1 for the limb on your left, and 1 for the other.
pub fn outward(side: Int) -> F64 { F64(2 * side - 1) }

pub const standing = Pose {
  head: at(0.0, 1.08),
  hips: at(0.0, 0.52),
  arms: both(limb(0.19, 0.69, 0.23, 0.52)),
  legs: both(limb(0.075, 0.29, 0.08, 0.04)),
}

pub const ducking = Pose {
  head: at(0.0, 0.42),
  hips: at(0.0, 0.22),
  arms: both(limb(0.21, 0.22, 0.24, 0.06)),
  legs: both(limb(0.18, 0.2, 0.1, 0.04)),
}

// `heading` is how much of her motion is to your right, from -1 to 1.
pub fn running(seconds: F64, heading: F64) -> Pose {
  stride = 15.0 * seconds
  bounce = 0.05 * stride.sin().abs()
  Pose {
    head: at(0.11 * heading, 1.05 + bounce),
    hips: at(0.0, 0.5 + bounce),
    arms: [running_arm(0, stride, heading), running_arm(1, stride, heading)],
    legs: [running_leg(0, stride, heading), running_leg(1, stride, heading)],
    press: 0.6,
    turn: heading,
  }
}

fn running_arm(side: Int, stride: F64, heading: F64) -> Limb {
  (out, swing) = (outward(side), -outward(side) * stride.sin())
  limb(
    0.22 * out + 0.06 * heading,
    0.74 + 0.07 * swing,
    0.34 * out + 0.08 * heading,
    0.72 + 0.22 * swing,
  )
}

fn running_leg(side: Int, stride: F64, heading: F64) -> Limb {
  (swing, lift) = (outward(side) * stride.sin(), max(outward(side) * stride.cos(), 0.0))
  x = 0.07 * outward(side) * (1.0 - 0.6 * heading.abs())
  limb(
    x + heading * (0.2 * swing + 0.1 * lift),
    0.31 + 0.1 * lift,
    x + heading * (0.4 * swing - 0.08),
    0.05 + 0.24 * lift + 0.06 * swing.abs(),
  )
}

// She jumps up and down when she's found.
pub fn cheering(seconds: F64) -> Pose {
  (hop, wave) = (0.11 * (5.0 * seconds).sin().abs(), 0.06 * (10.0 * seconds).sin())
  Pose {
    head: at(0.0, 1.06 + hop),
    hips: at(0.0, 0.5 + hop),
    arms: both(limb(0.24, 0.95 + hop, 0.33 + wave, 1.13 + hop)),
    legs: both(limb(0.09, 0.28 + hop, 0.08 + 0.6 * hop, 0.04 + 1.2 * hop)),
  }
}

pub fn at(x: F64, y: F64) -> Point { Point { x, y } }

pub fn limb(joint_x: F64, joint_y: F64, end_x: F64, end_y: F64) -> Limb {
  Limb { joint: at(joint_x, joint_y), end: at(end_x, end_y) }
}

// A limb on your right, and its mirror image.
pub fn both(right: Limb) -> [Limb; 2] {
  [limb(-right.joint.x, right.joint.y, -right.end.x, right.end.y), right]
}
