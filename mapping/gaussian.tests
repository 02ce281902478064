import random

test "firm measurements outweigh a loose guess" {
  var gaussian = Gaussian.new([9.0, 9.0, 9.0], [100.0, 100.0, 100.0])
  gaussian.observe([1.0, 1.0, 0.0], 3.0, 1e4)
  gaussian.observe([0.0, 1.0, 1.0], 5.0, 1e4)
  gaussian.observe([1.0, 0.0, 1.0], 4.0, 1e4)
  for i, part in gaussian.mean() { expect part.is_near(F64(i + 1), 1e-6) }
}

test "samples only spread in the direction that wasn't measured" {
  var gaussian = Gaussian.new([0.0; 3], [1.0, 1.0, 1.0]), rng = random.new(1)
  gaussian.observe([1.0, 1.0, 0.0], 0.0, 1e6)
  samples = List.filled_by(2000, _ => gaussian.sample(edit rng))
  expect samples.all(sample => (sample[0] + sample[1]).abs() < 0.01)
  expect (samples.sum(sample => sample[0] * sample[0]) / 2000.0).is_near(0.5, 0.05)
}
