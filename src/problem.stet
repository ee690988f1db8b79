// Why a call was refused.
pub type Problem = bad_window | bad_point | no_area | bad_placement

Problem is Shown {
  fn text(self) -> Text {
    match self {
      :bad_window => "a window has to have from 1 to 2^32 - 1 pixels"
      :bad_point => "an outline's points have to be finite"
      :no_area => "the outline encloses no area"
      :bad_placement => "a placement has to be finite, with a size above 0 and a reach up to 10^12"
    }
  }
}
