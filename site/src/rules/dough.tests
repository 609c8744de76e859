fn spell(minutes: Minutes, warmth: Celsius) -> Spell { Spell { minutes, warmth } }

expect bake([]) == Loaf { gas: 0, chill: 0 }

test "an hour indoors and ten minutes in a frost" {
  loaf = bake([spell(60, 22), spell(10, -4)])
  expect loaf == Loaf { gas: 60 * 900 + 10 * 16, chill: 10 * 18 }
  expect loaf.rise() == 84
}

test "a wait that's cut in two makes the same loaf" (first: u8, second: u8, warmth: Celsius) {
  whole = bake([spell(Int(first) + second, warmth)])
  expect bake([spell(first, warmth), spell(second, warmth)]) == whole
}

test "just enough takes as long as the key's preface says" {
  expect (bake([spell(71, 22)]).rise(), bake([spell(72, 22)]).rise()) == (99, 101)
  expect (bake([spell(40, 32)]).rise(), bake([spell(250, 8)]).rise()) == (100, 100)
}
