// Searching a mask that has a bit for each lane of a vector.

pub type Lane = Int where 0 <= it < 64

pub type Side = earlier | later

// A mask of the bits below this one.
pub inline fn below(bit: Lane) -> u64 { (u64(1) << bit) - 1 }

pub inline fn first_bit(mask: u64) -> Lane? {
  if mask == 0 { none } else { mask.trailing_zeros() }
}

pub inline fn last_bit(mask: u64) -> Lane? {
  if mask == 0 { none } else { 63 - mask.leading_zeros() }
}

// The nearest bit that's set on this side of `bit`, which may be that bit itself.
pub inline fn nearest_bit(mask: u64, side: Side, bit: Lane) -> Lane? {
  match side {
    :earlier => last_bit(mask & (u64.max_value() >> (63 - bit)))
    :later => first_bit(mask & ~below(bit))
  }
}
