const square = [Point(0.0, 0.0), Point(9.0, 0.0), Point(9.0, 9.0), Point(0.0, 9.0)]

expect depth_inside(Point(7.0, 4.5), square) == 2.0
expect depth_inside(Point(each(-1.0, 10.0), 4.5), square) == 0.0
expect [0.0, 15.0, 30.0].map(value => ramp(value, 10.0, 20.0)) == [0.0, 0.5, 1.0]

expect [0.0, 0.5, 1.0].map(share => partway(square, share))
  == [square[0], Point(9.0, 4.5), square[3]]

expect partway([square[1], square[1]], 0.5) == square[1]
expect ramp(12.0, 20.0, 10.0) == 0.8
expect oval(Point(5.0, 7.0), 3.0, 1.0) == "M2.0 7.0A3.0 1.0 0 0 0 8.0 7.0A3.0 1.0 0 0 0 2.0 7.0Z"

test "a smooth loop bulges evenly through each corner, and comes back to the first" {
  expect smooth_loop(square).split('C').list() == [
    "M0.0 0.0",
    "2.1 -2.1 6.9 -2.1 9.0 0.0",
    "11.1 2.1 11.1 6.9 9.0 9.0",
    "6.9 11.1 2.1 11.1 0.0 9.0",
    "-2.1 6.9 -2.1 2.1 0.0 0.0Z",
  ]
}
