// Dimming curves, which turn a desk's level into a share of the supply's voltage.

pub const full_drive = 1_000_000

// The voltage that a dimmer puts out, in millionths of the supply's.
pub type Drive = Int where 0 <= it <= full_drive

pub type Curve = linear | square | s_curve | switched

const switching_level = 128

pub fn Curve.drive(self, level: u8) -> Drive {
  claim if level == 0 { result == 0 }
  claim if level == 255 { result == full_drive }
  claim if self is :switched { result == 0 or result == full_drive }

  n = Int(level)
  match self {
    :linear => full_drive * n / 255
    :square => full_drive * n * n / (255 * 255)
    :s_curve => full_drive * n * n * (3 * 255 - 2 * n) / (255 * 255 * 255)
    :switched => if level >= switching_level { full_drive } else { 0 }
  }
}

expect Curve.all.map(curve => curve.drive(51)) == [200_000, 40_000, 104_000, 0]
expect Curve.switched.drive(127) == 0 and Curve.switched.drive(128) == full_drive

test "raising a fader never lowers the voltage" {
  for curve in Curve.all {
    for level in 0..255 { expect curve.drive(u8(level)) <= curve.drive(u8(level + 1)) }
  }
}
