// Why a call was refused. A case that's about a kind has its position in the list of kinds.
pub type Problem =
  | bad_window
  | bad_point
  | no_area
  | bad_placement
  | bad_sizes(Int)
  | bad_angles(Int)
  | bad_weight(Int)
  | no_kinds
  | bad_coverage
  | out_of_drops

// This limit has no case of its own, since a new one would break callers that match on them all.
const tile_limit = "at most the window's width if it wraps across, and its height if it wraps down"

Problem is Shown {
  fn text(self) -> Text {
    match self {
      :bad_window => "a window has to have from 1 to 2^32 - 1 pixels"
      :bad_point => "an outline's points have to be finite"
      :no_area => "the outline encloses no area"
      :bad_placement =>
        "a placement has to be finite, with a size above 0 and a reach up to 10^12 ({tile_limit})"
      :bad_sizes(i) =>
        "kind {i}'s sizes have to be finite, above 0, in order and reach at most 10^12"
          + " ({tile_limit})"
      :bad_angles(i) => "kind {i}'s angles have to be finite and in order"
      :bad_weight(i) => "kind {i}'s weight has to be finite, and can't be negative"
      :no_kinds => "there has to be a kind whose weight is above 0"
      :bad_coverage => "the coverage has to be from 0 to 1"
      :out_of_drops => "max_drops shapes fell without covering enough of the window"
    }
  }
}
