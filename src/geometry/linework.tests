import ./shapes { arc, linework_of, straight }

test "order, direction and repeats make no difference" {
  lines = linework_of([arc(5, 0, 0, 5, -5, 0), straight(-5, 0, 5, 0)])
  expect lines.segments.size == 2
  expect lines
    == linework_of([straight(5, 0, -5, 0), arc(-5, 0, 0, 5, 5, 0), straight(-5, 0, 5, 0)])
}
