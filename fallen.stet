// Drops random shapes until a window is covered, working from the top down, and says exactly which
// parts of each remain visible.

pub module

import ./src/covers
import ./src/fragments
import ./src/geometry
import ./src/outline
import ./src/pile
import ./src/pixels
import ./src/problem
import ./src/rain
import ./src/sizes
import ./src/tiling

pub type Angles = rain.Angles
pub type Cover = covers.Cover
pub type Fragment = fragments.Fragment
pub type Kind<T: Owned> = rain.Kind<T>
pub type Layer<T: Owned> = pile.Layer<T>
pub type Outcome = pile.Outcome
pub type Outline = outline.Outline
pub type Pile<T: Owned + Copy> = pile.Pile<T>
pub type Placement = geometry.Placement
pub type Point = geometry.Point
pub type Problem = problem.Problem
pub type Sizes = sizes.Sizes
pub type Span = pixels.Span
pub type Window = pixels.Window
pub type Wrap = tiling.Wrap
