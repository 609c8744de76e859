test "the open window is halfway between the room and the night" {
  expect Place.window.warmth(8) == 15
  expect Place.window.warmth(-6) == 8
}

expect Place.plank.warmth(-6) == -6
expect Place.flue.warmth(each(-6, 18)) == 32
expect Place.oven.warmth(8) is none
