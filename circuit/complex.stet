pub data Complex { re: F64, im: F64 = 0.0 }

pub Complex is vector

pub const zero = Complex { re: 0.0 }
pub const one = Complex { re: 1.0 }

// Returns e^(i * angle), for any finite angle. The plain `cos` and `sin` give NaN beyond 2^53.
pub fn Complex.at_angle(angle: F64) -> Complex {
  Complex { re: angle.cos_full_range(), im: angle.sin_full_range() }
}

pub fn Complex.times(self, other: Complex) -> Complex {
  Complex { re: @re * other.re - @im * other.im, im: @re * other.im + @im * other.re }
}

pub fn Complex.conjugate(self) -> Complex { Complex { re: @re, im: -@im } }

// For an amplitude, this is its probability.
pub fn Complex.norm_squared(self) -> F64 { @re * @re + @im * @im }

pub fn Complex.is_finite(self) -> Bool { @re.is_finite() and @im.is_finite() }

expect Complex { re: 1.0, im: 2.0 } * Complex { re: 3.0, im: 4.0 } == Complex { re: -5.0, im: 10.0 }
expect Complex { re: 3.0, im: -4.0 }.norm_squared() == 25.0
