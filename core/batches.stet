// Shares a batch among the processor's cores.

import parallel
import ./problem { Problem }

// What a call owes for each item, whatever else is in the batch.
pub trait Job {
  type Item: Any
  type Answer: Plain

  spec is_finite(item: Self.Item) -> Bool
  spec is_too_large(item: Self.Item) -> Bool
  spec is_answer(item: Self.Item, answer: Self.Answer) -> Bool
}

pub spec fn is_good<J: Job>(item: J.Item) -> Bool { J.is_finite(item) and not J.is_too_large(item) }

// Whether the items from `start` up to `end` are good, and have their answers.
pub spec fn are_answered<J: Job>(items: [J.Item], out: [J.Answer], start: Int, end: Int) -> Bool {
  0 <= start
    and end <= items.size
    and end <= out.size
    and every i in start..end { is_good<J>(items[i]) and J.is_answer(items[i], out[i]) }
}

pub spec fn is_each_answered<J: Job>(items: [J.Item], out: [J.Answer]) -> Bool {
  out.size == items.size and are_answered<J>(items, out, 0, items.size)
}

// Whether a problem names the first bad one of some items that begin at `offset`, and says truly
// what's wrong with it.
pub spec fn is_first_fault<J: Job>(items: [J.Item], offset: Int, problem: Problem) -> Bool {
  at = problem.index() - offset
  0 <= at < items.size
    and (every i in 0..at { is_good<J>(items[i]) })
    and not is_good<J>(items[at])
    and (problem is :too_large(_)) == J.is_finite(items[at])
}

// Returns an answer for each item. `fill(start, part, answers)` overwrites the blank answers for
// one part of the items, which begins at `start`. If several parts fail, the first failure is used.
pub inline fn in_parts<J: Job>(
  items: [J.Item],
  part_size: Size,
  blank: J.Answer,
  fill: pure fn(Size, [J.Item], edit [J.Answer]) fails Problem,
) -> List<J.Answer> fails Problem {
  require part_size > 0
  claim if succeeds { is_each_answered<J>(items, result) }
  claim if fails problem { is_first_fault<J>(items, 0, problem) }

  // A proof can't follow a parallel loop whose passes fail, so each notes its problem instead.
  var out = List.filled(items.size, blank)
  var problems = List<Problem?>.filled(items.size.ceil_div(part_size), none)
  parallel.each_index(problems.size, k => {
    invariant every j in 0..k {
      match problems[j] {
        none =>
          are_answered<J>(items, out, j * part_size, min(j * part_size + part_size, items.size))
        some(problem) => is_first_fault<J>(items[j * part_size..], j * part_size, problem)
      }
    }

    problems[k] = none
    fill(
      k * part_size,
      items.chunk_up_to(k, part_size),
      edit out.chunk_up_to(k, part_size),
    ) catch problem {
      problems[k] = problem
    }
  })

  for k, found in problems {
    invariant are_answered<J>(items, out, 0, min(k * part_size, items.size))

    if found is some(problem) { fail problem }
  }

  out
}
