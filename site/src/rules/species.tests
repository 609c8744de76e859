fn seen(rise: Int, chill: Int) -> Species { identify(Loaf { gas: rise * 640, chill }) }

test "each species gives way to the next as the dough rises" {
  expect [0, 19, 20, 47].map(rise => seen(rise, 0)) == [:doorstop, :doorstop, :brick, :brick]
  expect [48, 79, 80, 99].map(rise => seen(rise, 0)) == [:cob, :cob, :cottager, :cottager]
  expect [100, 124, 125, 169].map(rise => seen(rise, 0))
    == [:goldcrust, :goldcrust, :puffin, :puffin]
  expect [170, 229, 230].map(rise => seen(rise, 0)) == [:lingerer, :lingerer, :bloomer]
}

test "the cold has three species of its own" {
  expect [50, 100, 150].map(rise => seen(rise, 399)) == [:cob, :goldcrust, :puffin]
  expect [50, 100, 150].map(rise => seen(rise, 400)) == [:shiverer, :nightjar, :bittern]
}
