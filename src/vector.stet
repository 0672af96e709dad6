// What the vector loops share.
import masks

pub const lanes = 16
pub type Lanes = [F32; lanes]
pub type Amounts = [i32; lanes]
pub const lane_numbers: Lanes = [0, 1, 2, 3, 4, 5, 6, 7, 8, 9, 10, 11, 12, 13, 14, 15]

// These are one instruction each, and return `kept` if `new` is NaN.
pub inline fn lesser(new: F32, kept: F32) -> F32 {
  if new < kept { new } else { kept }
}

pub inline fn greater(new: F32, kept: F32) -> F32 {
  if new > kept { new } else { kept }
}

// Has a bit for each lane that passes the test.
pub inline fn lanes_where(passes: fn(masks.Lane16) -> Bool) -> u16 { masks.bitmask_x16(passes) }

pub inline fn least(values: Lanes) -> F32 { folded(values, lesser) }
pub inline fn greatest(values: Lanes) -> F32 { folded(values, greater) }

inline fn folded(values: Lanes, join: fn(F32, F32) -> F32) -> F32 {
  var row = values
  for k in 0..8 { row[k] = join(row[k + 8], row[k]) }
  for k in 0..4 { row[k] = join(row[k + 4], row[k]) }
  join(join(row[0], row[1]), join(row[2], row[3]))
}

pub inline fn lowest(one: Amounts, other: Amounts) -> Amounts {
  claim every k in 0..lanes { result[k] == min(one[k], other[k]) }

  var amounts = one
  for k in 0..lanes { amounts[k] = min(one[k], other[k]) }
  amounts
}

pub inline fn highest(one: Amounts, other: Amounts) -> Amounts {
  claim every k in 0..lanes { result[k] == max(one[k], other[k]) }

  var amounts = one
  for k in 0..lanes { amounts[k] = max(one[k], other[k]) }
  amounts
}

pub inline fn narrowed(amounts: Amounts) -> [u16; lanes] {
  proved require every k in 0..lanes { 0 <= amounts[k] <= 0xffff }
  claim every k in 0..lanes { result[k] == amounts[k] }

  var numbers = [u16(0); lanes]
  for k in 0..lanes { numbers[k] = u16.wrap(amounts[k]) }
  numbers
}
