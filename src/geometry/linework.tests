import ./shapes { arc, straight }

test "order, direction and repeats make no difference" {
  lines = Linework([arc(5, 0, 0, 5, -5, 0), straight(-5, 0, 5, 0)])
  expect lines.segments.size == 2
  expect lines == Linework([straight(5, 0, -5, 0), arc(-5, 0, 0, 5, 5, 0), straight(-5, 0, 5, 0)])
}
