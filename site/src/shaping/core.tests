import ./helpers { made }
import ./shapes { Shape }

test "the doughnut and the mug both wear down to one plain loop" {
  links = of(made(each(Shape.doughnut, Shape.mug))).links
  expect links.size > 20 and links.all(others => others.size == 2)
}

expect of(made(:ball)).points.size == 1
expect of(made(:coconut)).links.all(others => others.size >= 4)
