// Dimming curves, which turn a desk's level into a share of the supply's voltage.

pub const full_drive = 1_000_000

// The voltage that a dimmer puts out, in millionths of the supply's.
pub type Drive = Int where 0 <= it <= full_drive

// The most that a circuit may put out, as a percentage of the supply's voltage.
pub type TopPercent = Int where 50 <= it <= 100

pub type Curve = linear | square | s_curve | switched

const switching_level = 128

// A switched circuit can't be scaled, so its top has to be 100.
pub fn Curve.allows_top(self, top: TopPercent) -> Bool { self is not :switched or top == 100 }

pub fn Curve.drive(self, level: u8, top: TopPercent = 100) -> Drive {
  require @allows_top(top)
  claim if level == 0 { result == 0 }
  claim if level == 255 { 100 * result == top * full_drive }
  claim 100 * result <= top * full_drive
  claim if self is :switched { result == 0 or result == full_drive }

  // Scaling comes before rounding, or 75% of a third would be just too dim to measure.
  top_drive = top * full_drive / 100
  n = Int(level)
  match self {
    :linear => top_drive * n / 255
    :square => top_drive * n * n / (255 * 255)
    :s_curve => top_drive * n * n * (3 * 255 - 2 * n) / (255 * 255 * 255)
    :switched => if level >= switching_level { full_drive } else { 0 }
  }
}

expect Curve.all.map(curve => curve.drive(51)) == [200_000, 40_000, 104_000, 0]

expect [Curve.linear, :square, :s_curve].map(curve => curve.drive(51, top: 80))
  == [160_000, 32_000, 83_200]

expect Curve.linear.drive(85, top: 75) == full_drive / 4
expect Curve.switched.drive(127) == 0 and Curve.switched.drive(128) == full_drive

test "raising a fader never lowers the voltage" {
  for curve in Curve.all {
    for top in 50..=100 {
      if not curve.allows_top(top) { continue }
      for level in 0..255 {
        expect curve.drive(u8(level), top) <= curve.drive(u8(level + 1), top)
      }
    }
  }
}
