import ../rules/dough { risen_to }

fn crown_height(rise: Int) -> F64 { -outline(risen_to(rise))[6].y }

fn widest_hole(rise: Int) -> F64 { holes(risen_to(rise)).map(hole => hole.width).max() else 0.0 }

test "the crown rises, and then falls in" {
  expect [0, 24, 88, 148, 245, 9000].map(crown_height) == [17.0, 24.0, 58.0, 80.0, 28.0, 18.0]
}

expect 0.0 < widest_hole(10) < widest_hole(50) < widest_hole(100) < widest_hole(160)
expect cavern(risen_to(169)) is none and cavern(risen_to(170)) is not none

test "the cold darkens, thickens and blisters the crust" {
  (mild, cold) = (crust(risen_to(100)), crust(risen_to(100, chill: 500)))
  expect cold.lightness < mild.lightness and cold.thickness > mild.thickness
  expect (mild.blisters, cold.blisters) == (0, 20)
}

test "no hole breaks through the crust" {
  for rise in 0..600 by 7 {
    face = outline(risen_to(rise))
    expect holes(risen_to(rise))
      .all(hole => max(hole.width, hole.height) < depth_inside(hole.centre, face))
  }
}

test "nor does a monster's cavern" {
  for rise in 170..600 {
    cave = cavern(risen_to(rise)) else panic("a monster has no cavern")
    expect cave.all(corner => depth_inside(corner, outline(risen_to(rise))) > 0.0)
  }
}

test "the holes stand tall in a good loaf, and lie flat in a fallen one" {
  expect holes(risen_to(100)).all(hole => hole.height > hole.width)
  expect holes(risen_to(260)).all(hole => hole.height < hole.width)
  expect widest_hole(260) > 0.0
}

test "the raw seam fades as the dough rises, and a good loaf has none" {
  expect [10, 30, 55, 80, 200].map(rise => seam(risen_to(rise))) == [1.0, 1.0, 0.5, 0.0, 0.0]
}
