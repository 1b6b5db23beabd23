// How likely each class is against the others, as the evidence is multiplied in.
//
// A plain product would underflow with many judges, and a logarithm for each judge and class would
// be much of a label's time. So a product that gets small has its exponent moved to an Int.

// It leaves room below for the smallest chance that a table can give.
const small = 1e-100

// The weight of a class is its fraction times two to its exponent.
pub type Odds { fractions: List<F64>, exponents: List<Int> }

pub fn Odds.new(take weights: List<F64>) -> Odds {
  Odds { exponents: List.filled(weights.size, 0), fractions: weights }
}

// Multiplies each class's weight by the chance of some evidence, were the item of that class.
pub fn Odds.multiply(edit self, chances: [F64]) {
  for class, edit fraction in @fractions {
    fraction *= chances[class]
    if fraction < small {
      (scaled, exponent) = fraction.frexp()
      fraction = scaled
      @exponents[class] += exponent
    }
  }
}

// Returns the chance of each class.
pub fn Odds.chances(take self) -> List<F64> {
  // Exponents are taken relative to the largest, so that at least one weight doesn't underflow.
  largest = @exponents.max() else panic("there are at least two classes")
  var weights = take @fractions
  for class, exponent in @exponents {
    if exponent < largest { weights[class] = weights[class].ldexp(exponent - largest) }
  }

  total = weights.sum()
  for edit weight in weights { weight /= total }
  weights
}
