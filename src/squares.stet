// Facts about squares and products, for the proofs about lengths.

pub proof fn square_grows(a: Int, b: Int) {
  require 0 <= a <= b
  claim a * a <= b * b
}

pub proof fn dot_product_limit(x: Int, y: Int, u: Int, v: Int, first: Int, second: Int) {
  require first >= 0, second >= 0, x * x + y * y <= first * first, u * u + v * v <= second * second
  claim x * u + y * v <= first * second

  // The two sides differ by the square of `x * v - y * u`.
  prove (x * u + y * v) * (x * u + y * v) <= (x * x + y * y) * (u * u + v * v)

  product_grows(x * x + y * y, u * u + v * v, first * first, second * second)
  root_grows(x * u + y * v, first * second)
}

proof fn product_grows(a: Int, b: Int, larger_a: Int, larger_b: Int) {
  require 0 <= a <= larger_a, 0 <= b <= larger_b
  claim a * b <= larger_a * larger_b
}

proof fn root_grows(a: Int, b: Int) {
  require b >= 0, a * a <= b * b
  claim a <= b
}
