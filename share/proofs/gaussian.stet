// Why `divided_by` is right. Multiplying a number by the divisor's conjugate gives the quotient,
// scaled up by the divisor's norm.
part of gaussian

proof fn conjugate_scales(
  divisor: Gaussian,
  quotient: Gaussian,
  number: Gaussian,
  scaled: Gaussian,
) {
  require multiply_to(divisor, quotient, number), divisor.exact_norm() > 0
  require scaled.re == number.re * divisor.re + number.im * divisor.im
  require scaled.im == number.im * divisor.re - number.re * divisor.im
  claim scaled.re % divisor.exact_norm() == 0 and scaled.im % divisor.exact_norm() == 0

  prove scaled.re == quotient.re * divisor.exact_norm()
  prove scaled.im == quotient.im * divisor.exact_norm()

  multiple_divides(quotient.re, divisor.exact_norm())
  multiple_divides(quotient.im, divisor.exact_norm())
}

proof fn multiple_divides(count: Int, size: Int) {
  require size > 0
  claim (count * size) % size == 0
}

proof fn scaling_cancels(divisor: Gaussian, quotient: Gaussian, number: Gaussian) {
  require divisor.exact_norm() > 0
  require quotient.re * divisor.exact_norm() == number.re * divisor.re + number.im * divisor.im
  require quotient.im * divisor.exact_norm() == number.im * divisor.re - number.re * divisor.im
  claim multiply_to(divisor, quotient, number)

  norm = divisor.exact_norm()
  prove (divisor.re * quotient.re - divisor.im * quotient.im) * norm == number.re * norm
  prove (divisor.re * quotient.im + divisor.im * quotient.re) * norm == number.im * norm
}
