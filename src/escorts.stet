// A collar's estimate can pass between two groups, and link them in a chain that isn't there. So if
// an animal that's heard more often was near it at both ends of its gap, it's taken to be with that
// escort, and only links those that its own reports did.
import ./gaps { Gap }
import ./geo { are_near }
import ./partition { Partition }
import ./track { Position }

// Each collar's escort at one hour. `positions` has the whole season, by hour and then by collar.
pub type Escorts {
  positions: [List<Position>],
  gaps: [Gap],
  near: Int,
  pub readonly by_collar: List<Size?>,
}
  claim every collar in 0..@by_collar.size {
    if @by_collar[collar] is some(escort) { escort != collar and escort < @by_collar.size }
  }

// The collar is between two reports, and the other was near it at both, and is heard more often.
spec fn is_escort(
  positions: [List<Position>],
  hour: Size,
  gaps: [Gap],
  near: Int,
  other: Size,
  collar: Size,
) -> Bool {
  own = gaps[collar]
  positions[hour][collar] is :estimated(_, _)
    and gaps[other].hours() < own.hours()
    and were_near(positions, own.from, collar, other, near)
    and were_near(positions, own.to, collar, other, near)
}

spec fn were_near(positions: [List<Position>], hour: Int, a: Size, b: Size, near: Int) -> Bool {
  hour < positions.size
    and max(a, b) < positions[hour].size
    and are_near(positions[hour][a].point(), positions[hour][b].point(), near)
}

// `other` is one of the collar's escorts, or the collar itself if it has none.
pub spec fn stands_in(
  positions: [List<Position>],
  hour: Size,
  gaps: [Gap],
  near: Int,
  other: Size,
  collar: Size,
) -> Bool {
  if other == collar {
    every each in 0..gaps.size { not is_escort(positions, hour, gaps, near, each, collar) }
  } else {
    other < gaps.size and is_escort(positions, hour, gaps, near, other, collar)
  }
}

fn is_beside(positions: [Position], a: Size, b: Size, near: Int) -> Bool {
  are_near(positions[a].point(), positions[b].point(), near)
}

// Of several escorts, this prefers one that's near the estimate, and then the best heard.
fn find(positions: [List<Position>], hour: Size, gaps: [Gap], near: Int, collar: Size) -> Size? {
  require hour < positions.size, gaps.size == positions[hour].size, collar < gaps.size
  claim result != collar and stands_in(positions, hour, gaps, near, result else collar, collar)

  own = gaps[collar]
  if positions[hour][collar] is not :estimated(_, _) or own.to == positions.size { return none }

  var best: (Bool, Int, Size)? = none
  for other, gap in gaps {
    invariant match best {
      some((_, _, found)) => found < other and is_escort(positions, hour, gaps, near, found, collar)
      none => every done in 0..other { not is_escort(positions, hour, gaps, near, done, collar) }
    }

    if gap.hours() >= own.hours() { continue }

    // With the best so far near the estimate, only a better heard one can replace it.
    if best is some((false, hours, _)) and hours <= gap.hours() { continue }
    if [own.from, own.to].all(end => is_beside(positions[end], collar, other, near)) {
      rank = (not is_beside(positions[hour], collar, other, near), gap.hours(), other)
      if rank is (false, 1, _) { return other }
      best = min(best else rank, rank)
    }
  }

  best?.2
}

pub fn Escorts.new(positions: [List<Position>], hour: Size, gaps: [Gap], near: Int) -> Escorts {
  require hour < positions.size, gaps.size == positions[hour].size
  claim result.by_collar.size == gaps.size
  claim every collar in 0..gaps.size {
    stands_in(positions, hour, gaps, near, result.stand_in(collar), collar)
  }

  by_collar = List.filled_by(gaps.size, collar => find(positions, hour, gaps, near, collar))
  Escorts { positions, gaps, near, by_collar }
}

// Returns the animal that the collar is taken to be with: its escort, or else itself.
pub fn Escorts.stand_in(self, collar: Size) -> Size { @by_collar[collar] else collar }

// Whether the collar's estimate may link the other to its escort. It may if one of its reports did,
// or might have while the other was silent.
fn Escorts.can_reach(self, collar: Size, other: Size) -> Bool {
  escort = @by_collar[collar] else return true
  [@gaps[collar].from, @gaps[collar].to].any(end => {
    reported = @positions[end]
    reported[other] is :silent
      or (is_beside(reported, collar, other, @near)
        and not is_beside(reported, escort, other, @near))
  })
}

// Whether two collars that are near each other count as a link in a chain.
pub fn Escorts.can_link(self, a: Size, b: Size) -> Bool {
  require a < @by_collar.size, b < @by_collar.size
  claim if @by_collar[a] is none and @by_collar[b] is none { result }

  @by_collar[a] == b or @by_collar[b] == a or (@can_reach(a, b) and @can_reach(b, a))
}

// Whether two collars' stand-ins are in one cluster, or else theirs in turn. This ends, since an
// escort is always heard more often.
pub fn Escorts.lead_together(self, clusters: Partition, a: Size, b: Size) -> Bool {
  claim if clusters.are_joined(@stand_in(a), @stand_in(b)) { result }

  (x, y) = (@stand_in(a), @stand_in(b))
  clusters.are_joined(x, y) or ((x, y) != (a, b) and @lead_together(clusters, x, y))
}
