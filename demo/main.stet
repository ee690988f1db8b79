// Draws a pile of shapes as a BMP picture.

import cli
import io
import random

import fallen { Pile, Window }
import ./bitmap
import ./scenes { Look, Scene }

// Draws leaf litter, terrazzo or a dead leaves test chart.
data Options {
  scene: Scene,    // leaves, terrazzo or chart
  file: cli.File,  // the BMP file to write
  seed: Int = 1,   // each seed gives a different picture
  tile: Bool,      // wrap both ways, so that copies of the picture join without a seam
}

Options is cli.Cli { scene as "SCENE", file as "FILE" }

fn main() -> u8 {
  options = cli.read<Options>("demo") catch e { return cli.report(e) }
  scene = options.scene

  var rng = random.new(options.seed)
  var pile = Pile<Look>(Window(1200, 800), wrap: if options.tile { :both } else { :neither })
  pile.cover(scene.kinds(edit rng), edit rng, scene.coverage)

  picture = bitmap.encode(pile.window(), (x, y) => scene.color_at(pile, x, y))
  io.save(options.file.path(), picture)

  fragments = pile.layers.sum(layer => layer.fragments.size)
  Console.print(
    "{pile.layers.size} shapes show in {fragments} fragments, and {pile.hidden_count} were hidden"
  )
  0
}
