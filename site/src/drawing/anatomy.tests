fn loaf_at(rise: Int, chill: Int = 0) -> Loaf { Loaf { gas: rise * 640, chill } }

fn crown_height(rise: Int) -> F64 { -outline(loaf_at(rise))[6].y }

fn widest_hole(rise: Int) -> F64 { holes(loaf_at(rise)).map(hole => hole.width).max() else 0.0 }

test "the crown rises, and then falls in" {
  expect [0, 24, 88, 148, 245, 9000].map(crown_height) == [17.0, 24.0, 58.0, 80.0, 28.0, 18.0]
}

expect 0.0 < widest_hole(10) < widest_hole(50) < widest_hole(100) < widest_hole(160)
expect cavern(loaf_at(169)) is none and cavern(loaf_at(170)) is not none

test "the cold darkens, thickens and blisters the crust" {
  (mild, cold) = (crust(loaf_at(100)), crust(loaf_at(100, chill: 500)))
  expect cold.lightness < mild.lightness and cold.thickness > mild.thickness
  expect (mild.blisters, cold.blisters) == (0, 20)
}

test "no hole breaks through the crust" {
  for rise in 0..600 by 7 {
    face = outline(loaf_at(rise))
    expect holes(loaf_at(rise))
      .all(hole => max(hole.width, hole.height) < depth_inside(hole.centre, face))
  }
}
