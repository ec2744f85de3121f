// Answers a part of a batch of matrices, a tile at a time.

import ./batches { Job, are_answered, is_first_fault, is_good }
import ./lanes { Lane, Matrices, width }
import ./plain { State }
import ./problem { Problem, most_items }
import ./sweeps { Block, Method, Slot, changes_only, is_untouched_from }

// A tile has to fit in the first-level cache.
const tile_blocks = 8
const tile_size = tile_blocks * width

// A core takes this many matrices at a time. Larger parts leave cores idle at the end of a batch.
pub const part_size = 2 * tile_size

// How a call's items go into lanes, and its answers come out.
pub trait Call<M: Method>: Job {
  // The plain version's first state.
  spec start(item: Self.Item) -> State

  // Whether a lane has all that the item's answer needs.
  spec is_finished(slot: Slot, item: Self.Item) -> Bool

  put(edit block: Block, lane: Lane, item: Self.Item)
    claim changes_only(lane, old block, block)
    claim identical(M.start(block.slot(lane).matrix), Self.start(item))

  // Does what's left once the lane has been factored.
  finish(edit block: Block, lane: Lane)
    claim changes_only(lane, old block, block)
    claim finishes<M, Self>((old block).slot(lane), block.slot(lane))

  // Whether the answer is within the range of an F32.
  fits(block: Block, lane: Lane) -> Bool
    claim every item: Self.Item {
      if Self.is_finished(block.slot(lane), item) {
        block.slot(lane).largest_entry.is_finite() == Self.is_finite(item)
          and result == not Self.is_too_large(item)
      }
    }

  get(block: Block, lane: Lane, edit answer: Self.Answer)
    claim every item: Self.Item {
      if Self.is_finished(block.slot(lane), item) { Self.is_answer(item, answer) }
    }
}

pub spec fn finishes<M: Method, C: Call<M>>(before: Slot, now: Slot) -> Bool {
  every item: C.Item {
    if M.is_sorted(before, plain.settle(M.kind(), C.start(item))) { C.is_finished(now, item) }
  }
}

// The part begins at item `offset` of its batch.
pub inline fn answer<M: Method, C: Call<M>>(offset: Size, items: [C.Item], edit out: [C.Answer])
    fails Problem {
  require out.size == items.size, offset + items.size <= most_items
  claim if succeeds { are_answered<C>(items, out, 0, items.size) }
  claim if fails problem { is_first_fault<C>(items, offset, problem) }

  var tile = [sweeps.empty; tile_blocks]
  for start in 0..items.size by tile_size {
    // The earlier tiles had no bad item, so the first one in this tile is the first of all.
    invariant are_answered<C>(items, out, 0, start)

    batch = items[start..].first_items(tile_size)
    edit blocks = tile[..batch.size.ceil_div(width)]
    solve<M, C>(edit blocks, batch, i => {
      items.prefetch(start + tile_size + i)
      out.prefetch(start + i)
    })

    for i, block in blocks {
      invariant are_answered<C>(items, out, 0, min(start + i * width, items.size))

      first = start + i * width
      unload<M, C>(
        block,
        offset + first,
        batch.chunk_up_to(i, width),
        edit out[first..].first_items(width),
      )
    }
  }
}

spec fn is_loaded<M: Method, C: Call<M>>(block: Block, items: [C.Item], count: Int) -> Bool {
  every lane in 0..min(min(count, width), items.size) {
    identical(M.start(block.slot(lane).matrix), C.start(items[lane]))
  }
}

spec fn is_solved<M: Method, C: Call<M>>(block: Block, items: [C.Item]) -> Bool {
  every lane in 0..min(width, items.size) { C.is_finished(block.slot(lane), items[lane]) }
}

spec fn are_finished<M: Method, C: Call<M>>(before: Block, now: Block, count: Int) -> Bool {
  every lane in 0..min(count, width) { finishes<M, C>(before.slot(lane), now.slot(lane)) }
}

// Puts each item in a lane, and leaves its answer there.
inline fn solve<M: Method, C: Call<M>>(edit blocks: [Block], items: [C.Item], prefetch: fn(Int)) {
  require blocks.size == items.size.ceil_div(width)
  claim every i in 0..blocks.size { is_solved<M, C>(blocks[i], items.chunk_up_to(i, width)) }

  for i, edit block in blocks {
    invariant every j in 0..i {
      is_loaded<M, C>(blocks[j], items.chunk_up_to(j, width), width)
    }

    load<M, C>(edit block, items.chunk_up_to(i, width))
  }

  sweeps.factor<M>(edit blocks, prefetch)

  spec factored = blocks
  for i, edit block in blocks {
    invariant every j in i..blocks.size { identical(blocks[j], factored[j]) }

    for lane in 0..width {
      invariant are_finished<M, C>(factored[i], block, lane)
      invariant is_untouched_from(lane, factored[i], block)

      C.finish(edit block, lane)
    }
  }
}

// Spare lanes get a matrix of zeros, which has nothing to settle.
inline fn load<M: Method, C: Call<M>>(edit block: Block, items: [C.Item]) {
  require items.size <= width
  claim is_loaded<M, C>(block, items, width)

  // With a fixed count, the items are loaded whole and shuffled into their lanes.
  if items.size == width {
    for lane in 0..width { C.put(edit block, lane, items[lane]) }
  } else {
    block.matrix = Matrices.zero()
    for lane, item in items { C.put(edit block, lane, item) }
  }
}

// Takes a block's answers, or fails for its first bad item. Lane 0 holds item `first`.
inline fn unload<M: Method, C: Call<M>>(
  block: Block,
  first: Size,
  items: [C.Item],
  edit out: [C.Answer],
) fails Problem {
  require out.size == items.size <= width, first + out.size <= most_items
  proved require is_solved<M, C>(block, items)
  claim if succeeds { are_answered<C>(items, out, 0, items.size) }
  claim if fails problem { is_first_fault<C>(items, first, problem) }

  if lanes.any_lane(lane => not (block.largest_entry[lane].is_finite() & C.fits(block, lane))) {
    for lane in 0..items.size {
      invariant every k in 0..lane { is_good<C>(items[k]) }

      if not block.largest_entry[lane].is_finite() { fail :not_finite(first + lane) }
      if not C.fits(block, lane) { fail :too_large(first + lane) }
    }
  }

  for lane, edit answer in out { C.get(block, lane, edit answer) }
}
