// Aligns a batch of groups. Each block of them is summed, factored and solved side by side.

import ./batches { Job, are_answered, is_each_answered, is_first_fault }
import ./lanes { Lane, width }
import ./matrix { Matrix }
import ./moment_lanes { MomentsByLane, PackedMomentsByGroup }
import ./moments { Group, Moments, PackedMoments }
import ./motion { Motion }
import ./plain
import ./problem { Problem, most_items }
import ./solving { narrow_covariance, solve }
import ./svd { OneSided }
import ./sweeps { Block }
import ./uniqueness { has_line, is_too_few }

pub type Alignment =
  | aligned(Motion)
  // One side's points lie along a line, so any turn about that line fits equally well. That
  // includes every group of fewer than three points.
  | collinear
  // Neither side is a line, but several rotations still tie, as between a cube and its mirror
  // image.
  | ambiguous

// A core takes this many groups at a time. Their sums and factors stay in its cache.
const part_blocks = 4
const part_size = part_blocks * width

pub fn align(groups: [Group]) -> List<Alignment> fails Problem {
  claim if succeeds { is_each_answered<Align>(groups, result) }
  claim if fails problem { is_first_fault<Align>(groups, 0, problem) }

  batches.in_parts<Align>(groups, part_size, Alignment.collinear, align_into)
}

// What a group would get by itself. This shares its sums and `solve` with the tuned code, and takes
// its factors from the plain version.
pub spec fn alone(group: Group) -> Alignment {
  opaque

  claim if result is :aligned(motion) and motion.translation.is_finite() {
    plain.is_finite(motion.rotation)
  }

  moments = moments_of(group)
  factors = plain.decompose(narrow_covariance(moments.covariance))
  verdict(group.from.size, moments, factors.u, factors.v)
}

// What a group of `count` matches gets, given its moments and their covariance's factors.
pub spec fn verdict(count: Size, moments: Moments, u: Matrix, v: Matrix) -> Alignment {
  if is_too_few(count) or has_line(moments) { return :collinear }

  solution = solve(moments, u, v)
  if solution.is_tie { :ambiguous } else { :aligned(solution.motion) }
}

pub type Align {}

pub Align is Job {
  Item = Group
  Answer = Alignment

  spec fn is_finite(group: Group) -> Bool { group.is_finite_before(group.from.size) }

  spec fn is_too_large(group: Group) -> Bool {
    alone(group) is :aligned(motion) and not motion.translation.is_finite()
  }

  spec fn is_answer(group: Group, found: Alignment) -> Bool {
    identical(found, alone(group)) and (group.from.size >= 3 or found is :collinear)
  }
}

simd fn align_into(offset: Size, groups: [Group], edit out: [Alignment]) fails Problem {
  require out.size == groups.size, groups.size <= part_size, offset + groups.size <= most_items
  claim if succeeds { are_answered<Align>(groups, out, 0, groups.size) }
  claim if fails problem { is_first_fault<Align>(groups, offset, problem) }

  var tile = [sweeps.empty; part_blocks]
  var moments = [MomentsByLane.zero(); part_blocks]
  var packed = PackedMomentsByGroup.zero()
  edit blocks = tile[..groups.size.ceil_div(width)]
  for i, edit block in blocks {
    invariant every j in 0..i {
      is_loaded(blocks[j], moments[j], groups.chunk_up_to(j, width))
    }

    load(edit block, edit moments[i], edit packed, groups.chunk_up_to(i, width))
  }

  sweeps.factor<OneSided>(edit blocks, i => out.prefetch(i))

  for i, edit block in blocks {
    invariant are_answered<Align>(groups, out, 0, min(i * width, groups.size))

    unload(
      edit block,
      moments[i],
      offset + i * width,
      groups.chunk_up_to(i, width),
      edit out.chunk_up_to(i, width),
    )
  }
}

spec fn moments_of(group: Group) -> Moments { PackedMoments.of(group).unpacked() }

spec fn are_moments(moments: Moments, group: Group) -> Bool {
  identical(moments, moments_of(group)) and moments.is_finite() == Align.is_finite(group)
}

spec fn covariance_of(group: Group) -> Matrix { narrow_covariance(moments_of(group).covariance) }

spec fn is_loaded(block: Block, moments: MomentsByLane, groups: [Group]) -> Bool {
  every lane in 0..min(width, groups.size) {
    are_moments(moments.get(lane), groups[lane])
      and identical(block.slot(lane).matrix, covariance_of(groups[lane]))
  }
}

spec fn is_factored(block: Block, moments: MomentsByLane, groups: [Group]) -> Bool {
  every lane in 0..min(width, groups.size) {
    are_moments(moments.get(lane), groups[lane])
      and sweeps.is_factored<OneSided>(block.slot(lane), covariance_of(groups[lane]))
  }
}

// Spare lanes keep an earlier group's sums, and their answers aren't used.
inline fn load(
  edit block: Block,
  edit moments: MomentsByLane,
  edit packed: PackedMomentsByGroup,
  groups: [Group],
) {
  require groups.size <= width
  claim is_loaded(block, moments, groups)

  for lane, group in groups {
    invariant every k in 0..lane { are_moments(packed.at(k).unpacked(), groups[k]) }

    packed.set(lane, PackedMoments.of(group))
  }

  by_lane = packed.by_lane()
  for lane in 0..width {
    invariant every k in 0..lane {
      identical(moments.get(k), packed.at(k).unpacked())
        and identical(block.matrix.get(k), narrow_covariance(packed.at(k).unpacked().covariance))
    }

    found = by_lane.get(lane).unpacked()
    moments.set(lane, found)
    block.matrix.set(lane, narrow_covariance(found.covariance))
  }
}

// Takes a factored block's answers, or fails for its first bad group. Lane 0 holds group `first`.
inline fn unload(
  edit block: Block,
  moments: MomentsByLane,
  first: Size,
  groups: [Group],
  edit out: [Alignment],
) fails Problem {
  require out.size == groups.size <= width, first + out.size <= most_items
  proved require is_factored(block, moments, groups)
  claim if succeeds { are_answered<Align>(groups, out, 0, groups.size) }
  claim if fails problem { is_first_fault<Align>(groups, first, problem) }

  findings = find_motions(edit block, moments)
  prove every lane in 0..groups.size { is_solved(block, findings, lane, groups[lane]) }
  take_answers(block, findings, first, groups, edit out)
}

// For each lane, these are 1 or 0.
data Findings {
  is_finite: [u32; width] = [0; width],
  has_line: [u32; width] = [0; width],
  is_tie: [u32; width] = [0; width],
}

spec fn motion_in(block: Block, lane: Lane) -> Motion {
  Motion { rotation: block.matrix.get(lane), translation: block.values.get(lane) }
}

// Whether a lane has what follows from these moments, and their covariance's factors.
spec fn is_found(
  block: Block,
  findings: Findings,
  lane: Lane,
  moments: Moments,
  u: Matrix,
  v: Matrix,
) -> Bool {
  solution = solve(moments, u, v)
  identical(motion_in(block, lane), solution.motion)
    and (findings.is_finite[lane] != 0) == moments.is_finite()
    and (findings.has_line[lane] != 0) == has_line(moments)
    and (findings.is_tie[lane] != 0) == solution.is_tie
}

// Whether a lane has all that its group's answer needs.
spec fn is_solved(block: Block, findings: Findings, lane: Lane, group: Group) -> Bool {
  found: Alignment = if is_too_few(group.from.size) or findings.has_line[lane] != 0 {
    :collinear
  } else if findings.is_tie[lane] != 0 {
    :ambiguous
  } else {
    :aligned(motion_in(block, lane))
  }

  identical(found, alone(group)) and (findings.is_finite[lane] != 0) == Align.is_finite(group)
}

// Leaves each lane's motion in its matrix and values.
inline fn find_motions(edit block: Block, moments: MomentsByLane) -> Findings {
  claim every lane in 0..width {
    (u, v) = (svd.directions(old block, lane), (old block).axes.get(lane))
    is_found(block, result, lane, moments.get(lane), u, v)
  }

  for lane in 0..width {
    invariant every k in 0..lane { identical(block.matrix.get(k), svd.directions(old block, k)) }
    invariant every k in lane..width { identical(block.matrix.get(k), (old block).matrix.get(k)) }

    block.matrix.set(lane, svd.directions(block, lane))
  }

  spec turned = block
  var findings = Findings {}
  for lane in 0..width {
    invariant every k in 0..lane {
      is_found(block, findings, k, moments.get(k), turned.matrix.get(k), turned.axes.get(k))
    }

    invariant every k in lane..width { identical(block.matrix.get(k), turned.matrix.get(k)) }

    own = moments.get(lane)
    findings.is_finite[lane] = u32(own.is_finite())
    findings.has_line[lane] = u32(has_line(own))
    solution = solve(own, block.matrix.get(lane), block.axes.get(lane))
    block.matrix.set(lane, solution.motion.rotation)
    block.values.set(lane, solution.motion.translation)
    findings.is_tie[lane] = u32(solution.is_tie)
  }

  findings
}

inline fn take_answers(
  block: Block,
  findings: Findings,
  first: Size,
  groups: [Group],
  edit out: [Alignment],
) fails Problem {
  require out.size == groups.size <= width, first + out.size <= most_items
  proved require every lane in 0..groups.size { is_solved(block, findings, lane, groups[lane]) }
  claim if succeeds { are_answered<Align>(groups, out, 0, groups.size) }
  claim if fails problem { is_first_fault<Align>(groups, first, problem) }

  for lane, edit answer in out {
    invariant are_answered<Align>(groups, out, 0, lane)

    if findings.is_finite[lane] == 0 { fail :not_finite(first + lane) }
    if findings.has_line[lane] != 0 or is_too_few(groups[lane].from.size) {
      answer = :collinear
    } else if findings.is_tie[lane] != 0 {
      answer = :ambiguous
    } else {
      translation = block.values.get(lane)
      if not translation.is_finite() { fail :too_large(first + lane) }
      answer = :aligned(Motion { rotation: block.matrix.get(lane), translation })
    }
  }
}
