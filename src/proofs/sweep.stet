// The terms that show why the layers that are placed again in a sweep lose nothing.

part of pile

// Says that a layer shows some pixels, once each, and only where its shape is.
spec fn Layer.is_sound(self, tiling: Tiling) -> Bool {
  fragments.are_tidy(@fragments, tiling)
    and (any x: Int, y: Int { shows(@fragments, x, y) })
    and every x: Int, y: Int { not shows(@fragments, x, y) or @is_over_in(tiling, x, y) }
}

// Says that no layer shows where a higher one is over it.
spec fn are_stacked<T: Owned>(layers: [Layer<T>], tiling: Tiling) -> Bool {
  (every layer in layers { layer.is_sound(tiling) }) and every j in 0..layers.size {
    every i in 0..j { layers[i].is_clear_of(layers[j], tiling) }
  }
}

spec fn Layer.is_clear_of(self, lower: Layer<T>, tiling: Tiling) -> Bool {
  every x: Int, y: Int {
    not (shows(lower.fragments, x, y) and @is_over_in(tiling, x, y))
  }
}
