// How a dancer stands for each card. A higher card is a higher move, which is why a large jump
// between two cards is tiring.
import ../rules/sequence { Card }

// Degrees outward from hanging straight down: first at the hip or shoulder, then at the knee or
// elbow.
pub type Limb = (Int, Int)

// `height` is that of the hips, and `bend` tips the body toward the other dancer.
pub data Pose { name: Text, height: Int, bend: Int, legs: (Limb, Limb), arms: (Limb, Limb) }

fn pose(name: Str, height: Int, bend: Int, legs: (Limb, Limb), arms: (Limb, Limb)) -> Pose {
  Pose { name, height, bend, legs, arms }
}

pub const ready = pose("Ready", 84, 0, ((14, -12), (14, -12)), ((42, -28), (52, 88)))
pub const bowing = pose("Bow", 80, 52, ((26, 4), (24, -30)), ((55, 10), (50, -85)))
pub const cheering = pose("Cheer", 84, -4, ((16, -8), (16, -8)), ((115, 25), (115, 25)))

pub table of_card(card: Card) -> Pose {
  1 => pose("Splits", 15, 0, ((88, 2), (88, 2)), ((95, 20), (95, 30)))
  2 => pose("Squat", 34, -10, ((105, -120), (80, 0)), ((70, 50), (75, 30)))
  3 => pose("Kneel", 48, -12, ((18, 72), (86, -86)), ((45, -90), (100, 35)))
  4 => pose("Stamp", 67, 8, ((56, -56), (56, -56)), ((85, -70), (85, 70)))
  5 => pose("Heel", 80, -10, ((26, -34), (32, 4)), ((105, 40), (45, 45)))
  6 => pose("Tiptoe", 91, 5, ((-2, 0), (80, -125)), ((110, 45), (115, 40)))
  7 => pose("Kick", 102, -22, ((4, 0), (122, 0)), ((95, -10), (95, 45)))
  8 => pose("Spring", 126, 6, ((100, -135), (100, -135)), ((120, 20), (120, 20)))
  9 => pose("Leap", 152, 0, ((104, 0), (104, 0)), ((125, 5), (125, 5)))
}
