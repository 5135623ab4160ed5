test "a pixel is found by its coordinates, or by any point in it" {
  numbers = filled_by(3, 2, (x, y) => 10 * y + x)
  expect numbers.cells == [0, 1, 2, 10, 11, 12]
  expect numbers.at(2, 1) == 12
  expect numbers.index_under(each(vec2(2.0, 1.0), center(2, 1), vec2(2.99, 1.99))) == 5
  expect numbers.index_under(each(vec2(-0.1, 0.0), vec2(3.0, 0.0), vec2(0.0, 2.0))) is none
}
