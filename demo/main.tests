import ./bitmap { Color }

test "a bitmap has its rows from the bottom up, with blue first" {
  file = bitmap.encode(Window(1, 2), (_, y) => Color.of(if y == 0 { 0x010203 } else { 0x040506 }))
  expect file.le32(2) == u32(file.size) and file.le32(18) == 1 and file.le32(22) == 2
  expect file[54..] == [6, 5, 4, 255, 3, 2, 1, 255]
}

test "each scene shows its ground only where no shape fell" {
  scene = each(Scene.all)
  var rng = random.new(1), pile = Pile<Look>(Window(40, 30))
  pile.cover(scene.kinds(edit rng), edit rng, scene.coverage)
  for y in 0..30 {
    for x in 0..40 {
      expect (scene.color_at(pile, x, y) == Color.of(scene.ground)) == (pile.owner(x, y) is none)
    }
  }
}
