// A normal distribution over a small change of pose: x, y and heading.

pub type Vector = [F64; 3]

// It's kept as an information matrix and vector, so that adding a measurement is a sum.
pub type Gaussian { information: [Vector; 3], pull: Vector }

// Returns the distribution whose parts are independent, with these means and standard deviations.
pub fn Gaussian.new(mean: Vector, spread: Vector) -> Gaussian {
  var gaussian = Gaussian { information: [[0.0; 3]; 3], pull: [0.0; 3] }
  for i in 0..3 {
    gaussian.information[i][i] = 1.0 / (spread[i] * spread[i])
    gaussian.pull[i] = mean[i] * gaussian.information[i][i]
  }

  gaussian
}

// Adds a measurement that the dot product of the change and `slope` is `value`. Its weight is one
// over its variance.
pub fn Gaussian.observe(edit self, slope: Vector, value: F64, weight: F64) {
  for i in 0..3 {
    for j in 0..3 { @information[i][j] += weight * slope[i] * slope[j] }
    @pull[i] += weight * slope[i] * value
  }
}

// Solves for the mean by Cholesky's method.
pub fn Gaussian.mean(self) -> Vector {
  var lower = [[0.0; 3]; 3], change = [0.0; 3]
  for i in 0..3 {
    for j in 0..=i {
      var rest = @information[i][j]
      for k in 0..j { rest -= lower[i][k] * lower[j][k] }
      lower[i][j] = if i == j { rest.sqrt() } else { rest / lower[j][j] }
    }

    var rest = @pull[i]
    for k in 0..i { rest -= lower[i][k] * change[k] }
    change[i] = rest / lower[i][i]
  }

  for i in reverse 0..3 {
    var rest = change[i]
    for k in i + 1..3 { rest -= lower[k][i] * change[k] }
    change[i] = rest / lower[i][i]
  }

  change
}

// Returns the standard deviation along a direction that's one unit long, with the rest unknown too.
pub fn Gaussian.spread_along(self, direction: Vector) -> F64 {
  [x, y, turn] = Gaussian { ..self, pull: direction }.mean()
  (x * direction[0] + y * direction[1] + turn * direction[2]).sqrt()
}
