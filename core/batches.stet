// Shares a batch among the processor's cores.

import ./problem { Problem }

// What a call owes for each item, whatever else is in the batch.
pub trait Job {
  type Item: Any
  type Answer: Plain

  spec is_finite(item: Self.Item) -> Bool
  spec is_too_large(item: Self.Item) -> Bool
  spec is_answer(item: Self.Item, answer: Self.Answer) -> Bool
}

pub spec fn is_good<J: Job>(item: J.Item) -> Bool { J.is_finite(item) and not J.is_too_large(item) }

// Whether the items from `start` up to `end` are good, and have their answers.
pub spec fn are_answered<J: Job>(items: [J.Item], out: [J.Answer], start: Int, end: Int) -> Bool {
  0 <= start
    and end <= items.size
    and end <= out.size
    and every i in start..end { is_good<J>(items[i]) and J.is_answer(items[i], out[i]) }
}

// Whether a problem names the first bad one of some items that begin at `offset`, and says truly
// what's wrong with it.
pub spec fn is_first_fault<J: Job>(items: [J.Item], offset: Int, problem: Problem) -> Bool {
  at = problem.index() - offset
  0 <= at < items.size
    and (every i in 0..at { is_good<J>(items[i]) })
    and not is_good<J>(items[at])
    and (problem is :too_large(_)) == J.is_finite(items[at])
}

// Returns an answer for each item. `fill(start, part, answers)` overwrites the blank answers for
// one part of the items, which begins at `start`. If several parts fail, the first failure is used.
pub inline fn in_parts<T: Any, A: Plain>(
  items: [T],
  part_size: Size,
  blank: A,
  fill: pure fn(Size, [T], edit [A]) fails Problem,
) -> List<A> fails Problem {
  require part_size > 0

  var out = List.filled(items.size, blank)
  out.parallel_chunks(part_size, (start, edit answers) => {
    fill(start, items[start..start + answers.size], edit answers)
  })

  out
}
