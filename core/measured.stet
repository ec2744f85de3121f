// A group of measured matches, and what can be wrong with one.

import ./alignment { Summary }
import ./matrix { Vector }
import ./moments { Group, Totals }

// `from[i]` is matched with `to[i]`. The lists are borrowed, so they can be slices of long ones.
pub data MeasuredGroup { from: [Vector], to: [Vector] } where from.size == to.size

// Why a group was refused. A position counts from 0.
pub type Refusal =
  | bad_coordinate(Size)  // This match has a NaN or an infinity.
  | out_of_range          // A number of the fit would overflow.

pub Refusal is Shown {
  fn text(self) -> Text {
    match self {
      :bad_coordinate(at) => "match {at} has a coordinate that isn't finite"
      :out_of_range => "the fit is out of an F32's range"
    }
  }
}

// The first thing that's wrong with the numbers that were passed in.
internal inline fn MeasuredGroup.refusal(self) -> Refusal? {
  for i, point in @from {
    if not (point.is_finite() and @to[i].is_finite()) { return :bad_coordinate(i) }
  }

  none
}

internal simd fn MeasuredGroup.summary(self) -> Summary {
  alignment.summarize(Totals.of(Group { from: @from, to: @to }))
}
