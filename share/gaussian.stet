// Gaussian integers, which are complex numbers whose parts are whole.

pub data Gaussian { re: Int, im: Int }

pub const zero = Gaussian(0, 0)
pub const one = Gaussian(1, 0)

pub fn Gaussian.new(re: Int, im: Int) -> Gaussian { Gaussian { re, im } }

// The square of its distance from 0.
pub fn Gaussian.norm(self) -> Int {
  claim result == @exact_norm()

  @re * @re + @im * @im
}

pub spec fn Gaussian.exact_norm(self) -> Int { @re * @re + @im * @im }

// (a + bi)(c + di) = (ac − bd) + (ad + bc)i, in arithmetic that can't overflow.
pub spec fn multiply_to(left: Gaussian, right: Gaussian, product: Gaussian) -> Bool {
  (a, b, c, d) = (left.re, left.im, right.re, right.im)
  product.re == a * c - b * d and product.im == a * d + b * c
}

pub proof fn norms_multiply(left: Gaussian, right: Gaussian, product: Gaussian) {
  require multiply_to(left, right, product)
  claim product.exact_norm() == left.exact_norm() * right.exact_norm()
}

pub fn Gaussian.times(self, other: Gaussian) -> Gaussian {
  claim multiply_to(self, other, result)

  Gaussian(@re * other.re - @im * other.im, @re * other.im + @im * other.re)
}

// Returns none unless `divisor` goes into it exactly.
pub fn Gaussian.divided_by(self, divisor: Gaussian) -> Gaussian? {
  claim if result is some(quotient) { multiply_to(divisor, quotient, self) }
  claim every quotient: Gaussian {
    if divisor != zero and multiply_to(divisor, quotient, self) { result is not none }
  }

  norm = divisor.norm()
  if norm == 0 { return none }
  scaled = @times(Gaussian(divisor.re, -divisor.im))

  // Multiplying by the divisor's conjugate gives any exact quotient, scaled up by the norm.
  prove every exact: Gaussian {
    if multiply_to(divisor, exact, self) { scaled.re % norm == 0 and scaled.im % norm == 0 }
  }

  if scaled.re % norm != 0 or scaled.im % norm != 0 { return none }
  quotient = Gaussian(scaled.re / norm, scaled.im / norm)
  quotient
}

// A quarter turn about 0, which is the same as multiplying by i.
pub fn Gaussian.turned(self) -> Gaussian { Gaussian(-@im, @re) }

// The one of its four rotations that stands for them all. That's in the upper right quarter, which
// has the positive real axis and not the imaginary one.
pub fn Gaussian.upright(self) -> Gaussian {
  claim are_rotations(result, self)
  claim self == zero or result.is_upright()

  if @re > 0 and @im >= 0 { return self }
  if @im < 0 and @re >= 0 { return @turned() }
  if @re < 0 and @im <= 0 { return @turned().turned() }
  @turned().turned().turned()
}

pub spec fn Gaussian.is_upright(self) -> Bool { @re > 0 and @im >= 0 }

// Whether some number of quarter turns takes one to the other. Only claims and rules use this, so
// that they don't share a mistake with `upright`.
pub fn are_rotations(a: Gaussian, b: Gaussian) -> Bool {
  (a.re == b.re and a.im == b.im)
    or (a.re == -b.im and a.im == b.re)
    or (a.re == -b.re and a.im == -b.im)
    or (a.re == b.im and a.im == -b.re)
}

pub proof fn rotations_share_one_upright(a: Gaussian, b: Gaussian) {
  claim are_rotations(a, b) == (a.upright() == b.upright())
}

// As in "3 − 2i", with a true minus sign.
pub fn Gaussian.text(self) -> Text {
  real = if @re < 0 { "−{@re.abs()}" } else { "{@re}" }
  imaginary = if @im.abs() == 1 { "i" } else { "{@im.abs()}i" }
  if @im == 0 { return real }
  if @re == 0 {
    return if @im < 0 { "−{imaginary}" } else { imaginary }
  }

  if @im < 0 { "{real} − {imaginary}" } else { "{real} + {imaginary}" }
}
