// What the vector loops share.
import masks

pub const lanes = 16
pub type Lanes = [F32; lanes]
pub const lane_numbers: Lanes = [0, 1, 2, 3, 4, 5, 6, 7, 8, 9, 10, 11, 12, 13, 14, 15]

// These are one instruction each, and return `kept` if `new` is NaN.
pub inline fn lesser(new: F32, kept: F32) -> F32 {
  if new < kept { new } else { kept }
}

pub inline fn greater(new: F32, kept: F32) -> F32 {
  if new > kept { new } else { kept }
}

// Has a bit for each lane that passes the test.
pub inline fn lanes_where(passes: fn(masks.Lane16) -> Bool) -> u16 { masks.bitmask_x16(passes) }
