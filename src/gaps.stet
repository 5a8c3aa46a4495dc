// How often each collar is heard around each hour. Where collars disagree, the one that's between
// closer reports is the more likely to be right.
import ./track { Position }

// The hours of a collar's latest report and its next. If it has no such report, the start or the
// end of the season stands in for it.
pub data Gap { from: u32, to: u32 }

pub fn Gap.hours(self) -> Int { Int(@to) - @from }

// Returns this hour if the collar reports in it, or else the hour when it next does.
pub fn Gap.next_report(self, hour: Size) -> Size {
  if @from == hour { @from } else { @to }
}

spec fn has_report(positions: [List<Position>], collar: Size, hour: Int) -> Bool {
  0 <= hour < positions.size and positions[hour].get(collar) is some(:reported(_))
}

// The gap holds this hour. It has a report or an end of the season at each end, and none inside.
pub spec fn Gap.is_around(self, positions: [List<Position>], collar: Size, hour: Int) -> Bool {
  @from <= hour < @to <= positions.size
    and (@from == 0 or has_report(positions, collar, @from))
    and (@to == positions.size or has_report(positions, collar, @to))
    and every inside in @from + 1..@to { not has_report(positions, collar, inside) }
}

pub spec fn are_right(gaps: [List<Gap>], positions: [List<Position>], collar_count: Size) -> Bool {
  gaps.size == positions.size and every hour in 0..gaps.size {
    gaps[hour].size == collar_count
      and every collar in 0..collar_count { gaps[hour][collar].is_around(positions, collar, hour) }
  }
}

fn starting_at(positions: [List<Position>], collar: Size, from: Size) -> Gap {
  require from < positions.size
  claim result.from == from
  claim if from == 0 or has_report(positions, collar, from) {
    result.is_around(positions, collar, from)
  }

  var to = from + 1
  while to < positions.size and positions[to][collar] is not :reported(_) { to += 1 }

  Gap { from: u32(from), to: u32(to) }
}

// `positions` and the result are by hour, and then by collar.
pub fn by_hour(positions: [List<Position>], collar_count: Size) -> List<List<Gap>> {
  claim are_right(result, positions, collar_count)

  var gaps = List<List<Gap>>()
  for hour in 0..positions.size {
    now = List.filled_by(collar_count, collar => {
      if hour > 0 and gaps[hour - 1][collar].to > hour {
        gaps[hour - 1][collar]
      } else {
        starting_at(positions, collar, hour)
      }
    })

    gaps.push(now)
  }

  gaps
}
