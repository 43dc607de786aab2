// Searching a mask that has a bit for each lane of a vector.

pub type Lane = Int where 0 <= it < 64

pub type Side = earlier | later

// Whether `at` is on this side of `from`, or is equal to it.
pub spec fn Side.has(self, at: Int, from: Int) -> Bool {
  if self is :earlier { at <= from } else { at >= from }
}

pub spec fn is_set(mask: u64, bit: Int) -> Bool {
  opaque

  has_bit(mask, bit)
}

// A mask of the bits below this one.
pub inline fn below(bit: Lane) -> u64 {
  claim every k in 0..64 { is_set(result, k) == (k < bit) }

  (u64(1) << bit) - 1
}

pub inline fn first_bit(mask: u64) -> Lane? {
  claim if result is some(first) { is_set(mask, first) }
  claim every k in 0..64 {
    if is_set(mask, k) { result is some(first) and first <= k }
  }

  if mask == 0 { none } else { mask.trailing_zeros() }
}

pub inline fn last_bit(mask: u64) -> Lane? {
  claim if result is some(last) { is_set(mask, last) }
  claim every k in 0..64 {
    if is_set(mask, k) { result is some(last) and k <= last }
  }

  if mask == 0 { none } else { 63 - mask.leading_zeros() }
}

// The nearest bit that's set on this side of `bit`, which may be that bit itself.
pub inline fn nearest_bit(mask: u64, side: Side, bit: Lane) -> Lane? {
  claim if result is some(found) { is_set(mask, found) and side.has(found, bit) }
  claim every k in 0..64 {
    if is_set(mask, k) and side.has(k, bit) { result is some(found) and side.has(k, found) }
  }

  match side {
    :earlier => last_bit(mask & (u64.max_value() >> (63 - bit)))
    :later => first_bit(mask & ~below(bit))
  }
}

// Puts in a bit, and moves the later ones up by one. The last is dropped.
pub inline fn with_bit(mask: u64, bit: Lane, value: Bool) -> u64 {
  claim is_set(result, bit) == value
  claim every k in 0..bit { is_set(result, k) == is_set(mask, k) }
  claim every k in bit + 1..64 { is_set(result, k) == is_set(mask, k - 1) }

  (mask & below(bit)) | ((mask & ~below(bit)) <<% 1) | (u64(value) << bit)
}

// Takes out a bit, and moves the later ones down by one.
pub inline fn without_bit(mask: u64, bit: Lane) -> u64 {
  claim every k in 0..bit { is_set(result, k) == is_set(mask, k) }
  claim every k in bit..64 { is_set(result, k) == is_set(mask, k + 1) }

  (mask & below(bit)) | ((mask >> 1) & ~below(bit))
}
