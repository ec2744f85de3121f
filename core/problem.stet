// Why a batch was refused. Each case holds the position of the first item that's at fault.
pub type Problem =
  | not_finite(Size)  // It has a NaN or an infinity.
  | too_large(Size)   // Its answer would be beyond the largest F32.

pub spec fn Problem.index(self) -> Int {
  match self {
    :not_finite(index) | :too_large(index) => index
  }
}

// No list is longer than this, which is the largest Size.
pub const most_items = 1 << 56

pub Problem is Shown {
  fn text(self) -> Text {
    match self {
      :not_finite(index) => "item {index} has a number that isn't finite"
      :too_large(index) => "the answer for item {index} is too large for an F32"
    }
  }
}
