// Proves that a weighted mean of vectors is no longer than the longest of them.

pub spec fn is_at_most(x: Int, y: Int, length: Int) -> Bool {
  length >= 0 and x * x + y * y <= length * length
}

proof fn product_grows(a: Int, big_a: Int, b: Int, big_b: Int) {
  require 0 <= a <= big_a, 0 <= b <= big_b
  claim a * b <= big_a * big_b
}

proof fn part_is_shorter(x: Int, y: Int, length: Int) {
  require is_at_most(x, y, length)
  claim x <= length
}

proof fn triangle_inequality(a: Int, b: Int, p: Int, c: Int, d: Int, q: Int) {
  require is_at_most(a, b, p), is_at_most(c, d, q)
  claim is_at_most(a + c, b + d, p + q)

  // The dot and cross products make a vector whose length is the product of the two lengths.
  product_grows(a * a + b * b, p * p, c * c + d * d, q * q)
  part_is_shorter(a * c + b * d, a * d - b * c, p * q)
}

// Adds (x, y), with the weight `share`, to a sum whose weights come to `total`.
pub proof fn sum_stays_short(sum: (Int, Int), total: Int, x: Int, y: Int, share: Int, limit: Int) {
  require is_at_most(sum.0, sum.1, total * limit), is_at_most(x, y, limit), share >= 0
  claim is_at_most(sum.0 + share * x, sum.1 + share * y, (total + share) * limit)

  triangle_inequality(sum.0, sum.1, total * limit, share * x, share * y, share * limit)
}

pub proof fn mean_stays_short(x: Int, y: Int, total: Int, limit: Int) {
  require total > 0, is_at_most(x, y, total * limit)
  claim is_at_most(x / total, y / total, limit)

  // Division rounds toward zero.
  prove (x / total * total) * (x / total * total) <= x * x
  prove (y / total * total) * (y / total * total) <= y * y
}
