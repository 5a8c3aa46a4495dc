// Works out the shape of each band across the screen. A band runs level in its lane, but curves out
// of the band that it leaves and into the one that it joins.
import ./bands { Band, Bands, Flow }
import ./lanes { Lanes }
import ./sketch { Weight }
import ./timeline { Timeline }

// A band in one column. `bottom` and `thickness` are in eighths of a row.
pub data Slice { hour: Size, count: Size, bottom: Int, thickness: Int }

pub fn Slice.top(self) -> Int { @bottom + @thickness }

// Returns none for a band that's thick enough to fill.
pub fn Slice.line_weight(self) -> Weight? {
  match @count {
    0 => :dotted
    1 => :light
    else => if @thickness <= 2 { :heavy } else { none }
  }
}

pub fn Slice.middle_level(self) -> Int {
  (@bottom + if @line_weight() is none { (@thickness - 1) / 2 } else { 0 }).floor_div(8)
}

// The part of a band that's on the screen. `slices` begin at the column `first`.
pub data Ribbon { first: Int, slices: List<Slice> }

pub fn Ribbon.at(self, column: Int) -> Slice? { @slices.get(column - @first) }

// A flow that has no room for a curve, or that goes between two bands that both carry on.
pub data Crossing { flow: Flow, column: Int, from_level: Int, to_level: Int }

pub data Ribbons { by_band: List<Ribbon>, crossings: List<Crossing> = [] }

const longest_curve = 8

fn column_count(band: Band, timeline: Timeline, columns: Int) -> Int {
  timeline.columns_of(band.end() - 1, columns).1 - timeline.column_of(band.first, columns) + 1
}

// A band is in every column that it has an hour in, so even a short one shows in a whole season.
fn level_ribbon(band: Band, level: Int, lanes: Lanes, timeline: Timeline, columns: Int) -> Ribbon {
  start = timeline.column_of(band.first, columns)
  first = max(start, 0)
  var slices = List<Slice>()
  for column in first..min(start + column_count(band, timeline, columns), columns) {
    hour = timeline.middle_hour(column, columns).clamp(band.first, band.end() - 1)
    count = band.size_at(hour)
    slices.push(Slice { hour, count, bottom: level * 8, thickness: lanes.scale.thickness(count) })
  }

  Ribbon { first, slices }
}

// Lifts a ribbon at `column`, and by less and less over `length` columns in the direction `step`.
// It's only lifted where it shows `hour` or an hour further in that direction.
fn Ribbon.bend(edit self, column: Int, hour: Int, step: Int, length: Int, lift: Int) {
  for done in 0..length {
    at = column + done * step - @first
    if not (0 <= at < @slices.size) or (@slices[at].hour - hour) * step < 0 { continue }
    left = length - done
    @slices[at].bottom += lift * left * left * (3 * length - 2 * left) / length.pow(3)
  }
}

// A branch is a band that begins with this flow, or ends with it. `step` points along the branch.
type Fork { trunk: Size, branch: Size, step: Int }

fn fork_of(bands: Bands, flow: Flow) -> Fork? {
  begins = bands.all[flow.to].first == flow.hour
  ends = bands.all[flow.from].end() == flow.hour
  match (begins, ends) {
    (true, false) => Fork { trunk: flow.from, branch: flow.to, step: 1 }
    (false, true) => Fork { trunk: flow.to, branch: flow.from, step: -1 }
    else => none
  }
}

// Bends a fork so that its two bands are stacked where they meet. Returns false if there's no room.
fn Ribbons.curve(
  edit self,
  fork: Fork,
  hour: Int,
  bands: Bands,
  lanes: Lanes,
  timeline: Timeline,
  columns: Int,
) -> Bool {
  (trunk, branch) = (bands.all[fork.trunk], bands.all[fork.branch])
  column = if fork.step > 0 {
    timeline.column_of(hour, columns)
  } else {
    timeline.columns_of(hour - 1, columns).1
  }

  divided_hour = if fork.step > 0 { hour } else { hour - 1 }
  trunk_bottom = @by_band[fork.trunk].at(column)?.bottom else (lanes.levels[fork.trunk] * 8)

  is_above = lanes.levels[fork.branch] > lanes.levels[fork.trunk]
  thickness = lanes.scale.thickness(branch.size_at(divided_hour))

  // The trunk rises to make room below it, unless the branch is too thin for that to show.
  rise = if is_above or thickness < 8 { 0 } else { thickness }
  offset = if is_above { lanes.scale.thickness(trunk.size_at(divided_hour)) } else { 0 }
  lift = trunk_bottom + offset - lanes.levels[fork.branch] * 8
  length = min(
    (4 + lift.abs() / 8).clamp(5, longest_curve),
    (column_count(branch, timeline, columns) + 1) / 3,
  )
  if length < 2 { return false }

  @by_band[fork.branch].bend(column, divided_hour, fork.step, length, lift)
  @by_band[fork.trunk].bend(column, divided_hour, fork.step, length, rise)
  true
}

pub fn Ribbons.new(bands: Bands, lanes: Lanes, timeline: Timeline, columns: Int) -> Ribbons {
  var ribbons = Ribbons {
    by_band: List.filled_by(
      bands.all.size,
      id => level_ribbon(bands.all[id], lanes.levels[id], lanes, timeline, columns),
    ),
  }

  // Long branches are curved first, so that a short one finds its trunk where it will be drawn.
  // Each end of a band curves only once, for the largest flow there, which comes first.
  var flows = bands.flows.filter(flow => {
    -longest_curve <= timeline.column_of(flow.hour, columns) <= columns + longest_curve
  })

  flows.sort_by_int(flow => if fork_of(bands, flow) is some(fork) {
    -bands.all[fork.branch].sizes.size
  } else {
    0
  })

  var curved_ends = Set<(Size, Int)>()
  for flow in flows {
    column = timeline.column_of(flow.hour, columns)
    if fork_of(bands, flow) is some(fork) and not curved_ends.has((fork.branch, fork.step)) {
      curved_ends.add((fork.branch, fork.step))
      if ribbons.curve(fork, flow.hour, bands, lanes, timeline, columns) { continue }
    }

    ribbons.crossings.push(Crossing {
      flow,
      column,
      from_level: lanes.levels[flow.from],
      to_level: lanes.levels[flow.to],
    })
  }

  ribbons
}
