// Checks that programs that import the package keep building.

import fallen { Problem, Window }

// This stops building if Window gets another field, or Problem another case.
test "a caller may list all of a window's fields, and all the problems" {
  Window { width, height } = Window(3, 2)
  expect (width, height) == (3, 2)

  kind = match Problem.bad_sizes(4) {
    :bad_sizes(i) | :bad_angles(i) | :bad_weight(i) => some(i)
    :bad_window | :bad_point | :no_area | :bad_placement => none
    :no_kinds | :bad_coverage | :out_of_drops => none
  }

  expect kind == 4
}
