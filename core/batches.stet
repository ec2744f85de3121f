// Shares a batch among the processor's cores.

import ./problem { Problem }

// Returns an answer for each item. `fill(start, part, answers)` overwrites the blank answers for
// one part of the items, which begins at `start`. If several parts fail, the first failure is used.
pub inline fn in_parts<T: Any, A: Plain>(
  items: [T],
  part_size: Size,
  blank: A,
  fill: pure fn(Size, [T], edit [A]) fails Problem,
) -> List<A> fails Problem {
  require part_size > 0

  var out = List.filled(items.size, blank)
  out.parallel_chunks(part_size, (start, edit answers) => {
    fill(start, items[start..start + answers.size], edit answers)
  })

  out
}
