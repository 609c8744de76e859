const square = [Point(0.0, 0.0), Point(9.0, 0.0), Point(9.0, 9.0), Point(0.0, 9.0)]

expect depth_inside(Point(7.0, 4.5), square) == 2.0
expect depth_inside(Point(each(-1.0, 10.0), 4.5), square) == 0.0
expect [0.0, 15.0, 30.0].map(value => ramp(value, 10.0, 20.0)) == [0.0, 0.5, 1.0]
expect ramp(12.0, 20.0, 10.0) == 0.8
