test "firm measurements outweigh a loose guess" {
  var gaussian = Gaussian.new([9.0, 9.0, 9.0], [100.0, 100.0, 100.0])
  gaussian.observe([1.0, 1.0, 0.0], 3.0, 1e4)
  gaussian.observe([0.0, 1.0, 1.0], 5.0, 1e4)
  gaussian.observe([1.0, 0.0, 1.0], 4.0, 1e4)
  for i, part in gaussian.mean() { expect part.is_near(F64(i + 1), 1e-6) }
}

test "the guess stands in a direction that wasn't measured" {
  var gaussian = Gaussian.new([2.0, -2.0, 5.0], [1.0, 1.0, 1.0])
  gaussian.observe([1.0, 1.0, 0.0], 2.0, 1e9)
  for i, part in gaussian.mean() { expect part.is_near([3.0, -1.0, 5.0][i], 1e-6) }
}
