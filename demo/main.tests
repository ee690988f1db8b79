import fallen { Placement }
import ./bitmap { Color }

test "a bitmap has its rows from the bottom up, with blue first" {
  file = bitmap.encode(Window(1, 2), (_, y) => Color.of(if y == 0 { 0x010203 } else { 0x040506 }))
  expect file.le32(2) == u32(file.size) and file.le32(18) == 1 and file.le32(22) == 2
  expect file[54..] == [6, 5, 4, 255, 3, 2, 1, 255]
}

test "each scene shows its ground only where no shape fell" {
  scene = each(Scene.all)
  var rng = random.new(1), pile = Pile<Look>(Window(40, 30))
  pile.cover(scene.kinds(edit rng), edit rng, scene.coverage)
  for y in 0..30 {
    for x in 0..40 {
      expect (scene.color_at(pile, x, y) == Color.of(scene.ground)) == (pile.owner(x, y) is none)
    }
  }
}

// A break in a vein or a shadow would stay at the edge, while the rest of the picture moved. It
// shows only at a pixel that has wrapped, since one that moves with the shapes keeps its offset.
test "a tile is the same picture wherever it's cut" {
  scene = each(Scene.all)
  window = Window(210, 200)
  var rng = random.new(1), pile = Pile<Look>(window, :both), rolled = Pile<Look>(window, :both)
  pile.cover(scene.kinds(edit rng), edit rng, scene.coverage)
  for layer in pile.layers {
    moved = Placement {
      ..layer.placement,
      x: layer.placement.x + 90.0,
      y: layer.placement.y - 70.0,
    }

    rolled.place(layer.outline, moved, layer.payload)
  }

  for y in 0..window.height {
    for x in 0..window.width {
      color = scene.color_at(pile, x, y)
      (column, row) = ((x + 90).floor_mod(window.width), (y - 70).floor_mod(window.height))
      expect scene.color_at(rolled, column, row) == color
      expect scene.color_at(rolled, x + 90, y - 70) == color
    }
  }
}

fn lone_leaf(center: F64) -> Pile<Look> {
  var rng = random.new(1), pile = Pile<Look>(Window(200, 200), :both)
  leaf = Scene.leaves.kinds(edit rng)[0]
  pile.place(leaf.outline, Placement { x: center, y: center, size: 60.0 }, leaf.payload)
  pile
}

test "a leaf on a tile's corner has the same veins as one in its middle" {
  (corner, middle) = (lone_leaf(0.0), lone_leaf(100.0))
  for y in 0..200 {
    for x in 0..200 {
      expect Scene.leaves.color_at(corner, x, y)
        == Scene.leaves.color_at(middle, (x + 100) % 200, (y + 100) % 200)
    }
  }
}
