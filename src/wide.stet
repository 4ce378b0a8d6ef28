// Exact products that are too large for an i128. Distances are compared by these, so that no
// choice of a point ever depends on rounding.

const limb: i128 = 1 << 62
const base: i128 = limb * limb

pub type Factor = i128 where 0 <= it < base

pub data Wide { high: i128, low: Factor }

pub const zero: Wide = Wide { high: 0, low: 0 }

pub spec fn Wide.value(self) -> Int { @high * base + @low }

pub fn product(a: Factor, b: Factor) -> Wide {
  claim result.value() == a * b

  (a_high, a_low) = (Int(a / limb), Int(a % limb))
  (b_high, b_low) = (Int(b / limb), Int(b % limb))
  middle = i128(a_high) * b_low + i128(a_low) * b_high
  low = i128(a_low) * b_low + middle % limb * limb
  Wide { high: i128(a_high) * b_high + middle / limb + low / base, low: low % base }
}

pub fn square(n: i128) -> Wide {
  require -base < n < base
  claim result.value() == n * n

  product(n.abs(), n.abs())
}

pub fn Wide.exceeds(self, other: Wide) -> Bool {
  claim result == (@value() > other.value())

  @high > other.high or (@high == other.high and @low > other.low)
}

pub fn Wide.max(self, other: Wide) -> Wide {
  if other.exceeds(self) { other } else { self }
}

expect product(6, 7) == Wide { high: 0, low: 42 }
expect product(base - 1, base - 1) == Wide { high: base - 2, low: 1 }
