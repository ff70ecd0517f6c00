// Fits a steady flow, and a cosine and a sine for each rhythm, to a record's velocities. In every
// sum, a reading counts as if it were repeated in proportion to its weight.
import math { tau }
import vectors { vec2 }
import ./bearing { Vector }
import ./ellipse { Ellipse }
import ./record { Record }
import ./rhythms { Period, Rhythm }

// A set of rhythms can't be fitted if noise would give any of them this many times the variance
// that it has in a long, even record of the same weight. Ten is the usual limit in regression.
const max_variance_inflation = 10.0

// A rhythm can't be told from another if it could take over half of that one's speed. The margin
// keeps rounding error from deciding when it's exactly half.
const max_share_mistaken = 0.5 + 1e-12

type Matrix = List<List<F64>>

// The normal equations for all the listed rhythms, so that any subset of them can be solved without
// going through the readings again. Term 0 is the steady flow, and the rest are cosine-sine pairs.
pub type Equations {
  listed: List<Rhythm>,
  products: Matrix,           // The sum of term i times term j, for j <= i.
  projections: List<Vector>,  // The sum of term i times the velocity.
}

pub data Solution { steady: Vector, ellipses: List<Ellipse> }

pub fn phase(elapsed: Duration, period: Period) -> F64 {
  tau * F64(elapsed.micros() % period.micros()) / F64(period.micros())
}

pub fn Equations.new(measured: Record, listed: [Rhythm]) -> Equations {
  size = 1 + 2 * listed.size
  var products = List.filled_by(size, i => List.filled(i + 1, 0.0))
  var projections = List.filled(size, vec2(0.0, 0.0))
  var terms = List.filled(size, 1.0)
  for at, reading in measured.readings {
    for k, rhythm in listed {
      radians = phase(reading.time - measured.start(), rhythm.period)
      terms[2 * k + 1] = radians.cos()
      terms[2 * k + 2] = radians.sin()
    }

    velocity = reading.velocity()
    for i, term in terms {
      weighted = measured.weights[at] * term
      projections[i] += velocity.scale(weighted)
      for j, edit sum in products[i] { sum += weighted * terms[j] }
    }
  }

  Equations { listed: copy listed, products, projections }
}

// Fits some of the listed rhythms together. Returns none if the readings can't tell them apart.
pub fn Equations.solve(self, chosen: [Rhythm]) -> Solution? {
  terms = @terms_of(chosen)
  inverse = try @inverse_for(terms)
  if not is_well_determined(inverse, total_weight: @products[0][0]) { return none }

  Solution(inverse, terms.map(term => @projections[term]))
}

// Whether a flow to and fro at the period of `other` could, at some phase, pass for `rhythm` when
// that's fitted with only the steady flow. The readings must be enough to fit `rhythm`.
pub fn Equations.could_mistake(self, rhythm: Rhythm, other: Rhythm) -> Bool {
  terms = @terms_of([rhythm])
  inverse = @inverse_for(terms) else panic("a rhythm that can be fitted can be fitted alone")

  // This is a flow that goes round a circle at 1 m/s. Along each line it's a flow to and fro at a
  // different phase, so the fastest speed that's fitted to it is the greatest that any phase gives.
  cosine = @cosine_term(other)
  circle = terms.map(term => vec2(@product(term, cosine), @product(term, cosine + 1)))
  Solution(inverse, circle).ellipses[0].major() > max_share_mistaken
}

fn Equations.cosine_term(self, rhythm: Rhythm) -> Int {
  k = @listed.find(rhythm) else panic("only a listed rhythm is chosen")
  2 * k + 1
}

fn Equations.terms_of(self, chosen: [Rhythm]) -> List<Int> {
  var terms: List<Int> = [0]
  for rhythm in chosen {
    cosine = @cosine_term(rhythm)
    terms.extend([cosine, cosine + 1])
  }

  terms
}

fn Equations.product(self, i: Int, j: Int) -> F64 { @products[max(i, j)][min(i, j)] }

fn Equations.inverse_for(self, terms: [Int]) -> Matrix? {
  invert(terms.map(i => terms.map(j => @product(i, j))))
}

fn Solution.new(inverse: Matrix, projections: [Vector]) -> Solution {
  coefficients = inverse.map(row => {
    var sum = vec2(0.0, 0.0)
    for j, projection in projections { sum += projection.scale(row[j]) }
    sum
  })

  ellipses = List.filled_by(projections.size / 2, k => {
    Ellipse { cosine: coefficients[2 * k + 1], sine: coefficients[2 * k + 2] }
  })

  Solution { steady: coefficients[0], ellipses }
}

// The inverse's diagonal holds each term's variance. With a total weight of n, at best that's 1/n
// for the steady flow, and 4/n for a cosine and a sine together, whose sum doesn't depend on when
// the record starts.
fn is_well_determined(inverse: Matrix, total_weight: F64) -> Bool {
  var variances: List<F64> = [inverse[0][0]]
  for i in 1..inverse.size by 2 {
    variances.push((inverse[i][i] + inverse[i + 1][i + 1]) / 4.0)
  }

  variances.all(variance => variance * total_weight <= max_variance_inflation)
}

// Gauss-Jordan elimination in place. Normal equations need no exchange of rows, and a pivot that's
// all but zero means that one term is a mix of the earlier ones, so there's no inverse.
fn invert(take matrix: Matrix) -> Matrix? {
  least_pivot = 1e-9 * matrix[0][0]
  for k in 0..matrix.size {
    pivot = replace(edit matrix[k][k], 1.0)
    if pivot <= least_pivot { return none }

    pivot_row = matrix[k].map(cell => cell / pivot)
    for edit row in matrix {
      factor = replace(edit row[k], 0.0)
      for j, edit cell in row { cell -= factor * pivot_row[j] }
    }

    matrix[k] = pivot_row
  }

  matrix
}
