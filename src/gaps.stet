// How often each collar is heard around each hour. Where collars disagree, the one that's between
// closer reports is the more likely to be right.
import ./track { Position }

// The hours of a collar's latest report and its next. If it has no such report, the start or the
// end of the season stands in for it.
pub data Gap { from: u32, to: u32 }

pub fn Gap.hours(self) -> Int { Int(@to) - @from }

// Returns this hour if the collar reports in it, or else the hour when it next does.
pub fn Gap.next_report(self, hour: Size) -> Size {
  if @from == hour { @from } else { @to }
}

// `positions` and the result are by hour, and then by collar.
pub fn by_hour(positions: [List<Position>], collar_count: Size) -> List<List<Gap>> {
  end = u32(positions.size)
  var gaps = List.filled(end, List.filled(collar_count, Gap { from: 0, to: end }))
  for collar in 0..collar_count {
    var from: u32 = 0
    for to in 1..=end {
      if to < end and positions[to][collar] is not :reported(_) { continue }
      for hour in from..to { gaps[hour][collar] = Gap { from, to } }
      from = to
    }
  }

  gaps
}
