fn level_ground() -> Ground {
  Ground.new(List.filled(width, Stack { rock: 2, soil: [:clay, :sand, :topsoil] }))
}

test "digging carts the top cell away, and filling brings it back" {
  var ground = level_ground()
  ground.dig(3)
  ground.dig(3)
  expect ground.height(3) == 3 and ground.carted == [:topsoil, :sand]
  expect ground.cells_in_hill() == 3 * width - 2

  ground.fill(9)
  expect ground.stacks[9].soil == [:clay, :sand, :topsoil, :sand] and ground.carted == [:topsoil]
}

test "a slab leaves a scarp at its head and a bulge at its toe" {
  var ground = level_ground()
  ground.slide(10, [4, 3, 4])
  expect ground.stacks[10].soil == [:clay, :sand]
  expect ground.stacks[11].soil == [:clay, :topsoil]
  expect ground.stacks[12].soil == [:clay, :sand, :sand, :topsoil]
  expect ground.stacks[13].soil == [:clay, :sand, :topsoil, :topsoil]
  expect ground.cells_in_hill() == 3 * width
}

test "water pools on the lowest clay, or on bare rock" {
  expect Stack { rock: 2, soil: [:clay, :clay, :sand, :clay] }.clay_top() == 4
  expect Stack { rock: 2, soil: [:clay] }.clay_top() == 3
  expect Stack { rock: 2, soil: [] }.clay_top() == 2
}

test "a slab that rides over a step doesn't leave a spike or a hole" {
  var rising = level_ground(), falling = level_ground()
  rising.slide(10, [3, 3, 4, 4, 4])
  falling.slide(10, [4, 4, 3, 3, 3])
  expect rising.stacks[10..16].map(stack => stack.height()) == [3, 5, 5, 5, 6, 6]
  expect falling.stacks[10..16].map(stack => stack.height()) == [4, 4, 5, 5, 5, 7]
}
