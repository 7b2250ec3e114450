part of design

// If (a, b) is shorter than p, and (c, d) than q, then their sum is shorter than p + q.
proof fn triangle_inequality(a: Int, b: Int, p: Int, c: Int, d: Int, q: Int) {
  require p > 0, q > 0, a * a + b * b < p * p, c * c + d * d < q * q
  claim (a + c) * (a + c) + (b + d) * (b + d) < (p + q) * (p + q)

  (dot, cross) = (a * c + b * d, a * d - b * c)

  // This is Lagrange's identity, which is what limits the dot product.
  prove dot * dot + cross * cross == (a * a + b * b) * (c * c + d * d)
  product_grows(a * a + b * b, c * c + d * d, p * p, q * q)
  leg_is_shorter(dot, cross, p * q)
}

proof fn product_grows(x: Int, y: Int, larger_x: Int, larger_y: Int) {
  require 0 <= x <= larger_x, 0 <= y <= larger_y
  claim x * y <= larger_x * larger_y
}

proof fn leg_is_shorter(leg: Int, other_leg: Int, limit: Int) {
  require limit > 0, leg * leg + other_leg * other_leg <= limit * limit
  claim leg <= limit
}
