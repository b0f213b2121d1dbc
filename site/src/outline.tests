test "the beak and the tail are drawn on the pole at just the leans where they stop the bird" {
  expect beak_tip.rotated(-0.178, about: pivot).x.is_near(4.0, 1e-9)
  expect beak_tip.rotated(-0.17, about: pivot).x > 4.2
  expect tail_tip.rotated(0.7, about: pivot).x.is_near(4.0, 1e-9)
}

test "a positive angle turns clockwise on the screen, as SVG's rotate does" {
  expect Point { x: 10.0, y: 0.0 }.rotated(90.0.to_radians()).y.is_near(10.0, 1e-9)
  expect leaning(0.5) == "rotate(28.65 7.50 0.00)"
}
