// The other tests ask `Tool.radius`, so its answers are worked out by hand here.
test "each tool's radius goes up evenly with its size" {
  (size, kneading, cutting) = each((1, 1.8, 1.08), (4, 3.0, 1.8), (7, 4.2, 2.52), (9, 5.0, 3.0))
  expect kneading_tools.all(tool => tool.radius(size).is_near(kneading, 1e-9))
  expect cutting_tools.all(tool => tool.radius(size).is_near(cutting, 1e-9))
}
