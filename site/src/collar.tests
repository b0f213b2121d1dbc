// With a lean of 0.2 the spring is bent by 0.1, so its torque is 0.005. That presses each rim on
// with 0.5 N, and on bare wood the two of them can bear 0.7 N.
fn sample(lean: F64, load: F64, finish: Finish = :bare) -> Collar {
  Collar { lean, play: 0.1, stiffness: 0.05, finish, load }
}

test "the collar follows the bird until its rims meet the pole" {
  expect [-0.3, -0.05, 0.0, 0.05, 0.3].map(lean => sample(lean, 0.0).tilt())
    == [-0.1, -0.05, 0.0, 0.05, 0.1]
}

test "grip comes from the bend in the spring and the finish of the pole" {
  expect sample(0.2, 0.0).grip().is_near(0.7, 1e-9)
  expect sample(-0.2, 0.0).grip().is_near(0.7, 1e-9)
  expect sample(0.3, 0.0).grip().is_near(1.4, 1e-9)
  expect sample(0.2, 0.0, finish: :waxed).grip().is_near(0.35, 1e-9)
  expect sample(0.2, 0.0, finish: :oiled).grip().is_near(0.15, 1e-9)
}

test "a tilted collar holds a load that's within its grip, up or down" {
  expect sample(0.2, 0.69).is_jammed() and sample(0.2, 0.69).slip() == 0.0
  expect sample(0.2, -0.69).is_jammed() and sample(0.2, -0.69).slip() == 0.0
}

test "a tilted collar scrapes along under a load that's beyond its grip" {
  expect not sample(0.2, 0.8).is_jammed()
  expect sample(0.2, 0.8).slip().is_near(0.1, 1e-9)
  expect sample(0.2, -0.8).slip().is_near(-0.1, 1e-9)
}

test "a collar that's straight, or only just touching, holds nothing" {
  for lean in [0.0, 0.05, 0.1, -0.1] {
    expect not sample(lean, 0.0).is_jammed()
    expect sample(lean, 0.001).slip() == 0.001
  }
}
