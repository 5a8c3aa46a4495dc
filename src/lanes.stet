// Gives each band a height on the screen, where it doesn't cover another. This is done once for the
// whole season, so that a band stays where it is as the herder zooms and moves.
import ./bands { Band, Bands }

// The largest band has `collars`, and is `eighths` of a row thick.
pub data Scale { eighths: Size, collars: Size } where collars > 0

// Returns a band's thickness in eighths of a row.
pub fn Scale.thickness(self, count: Size) -> Int { (count * @eighths).ceil_div(@collars) }

pub proof fn more_is_never_thinner(scale: Scale, fewer: Size, more: Size) {
  require fewer <= more
  claim scale.thickness(fewer) <= scale.thickness(more)
}

pub fn Scale.rows(self, count: Size) -> Int { max(@thickness(count).ceil_div(8), 1) }

// A level is a row, counted up from the bottom. A band stands on its level, and grows upward.
pub type Lanes {
  pub readonly scale: Scale,
  pub readonly levels: List<Int>,
  pub readonly height: Int,
}

// The hours at which each level is in use. `gap` is how many empty rows a band keeps above it.
type Floor {
  scale: Scale,
  gap: Int,
  used: Map<Int, List<Bool>> = Map(),
  low: Int = 0,
  high: Int = 0,
}

fn Floor.is_free(self, band: Band, level: Int) -> Bool {
  for rise in 0..@scale.rows(band.largest()) + @gap {
    hours = @used.get(level + rise) else continue
    for hour in band.first..min(band.end(), hours.size) {
      if hours[hour] and rise < @scale.rows(band.size_at(hour)) + @gap { return false }
    }
  }

  true
}

fn Floor.occupy(edit self, band: Band, level: Int) {
  for hour in band.first..band.end() {
    for rise in 0..@scale.rows(band.size_at(hour)) + @gap {
      edit hours = @used.get_or_insert(level + rise, [])
      hours.grow_to(band.end(), false)
      hours[hour] = true
    }
  }

  (@low, @high) = @extent_with(band, level)
}

fn Floor.extent_with(self, band: Band, level: Int) -> (Int, Int) {
  (min(@low, level), max(@high, level + @scale.rows(band.largest())))
}

// Returns the nearest free level above or below the band that this one comes from. It takes the
// side that crosses least, and then the one that fits on the screen.
fn Floor.level_beside(self, band: Band, trunk_level: Int, trunk_rows: Int, rows: Int) -> Int {
  var above = trunk_level, below = trunk_level
  while not @is_free(band, above) { above += 1 }
  while not @is_free(band, below) { below -= 1 }

  choices = [
    (above, above - trunk_level - trunk_rows),
    (below, trunk_level - below - @scale.rows(band.sizes[0])),
  ]
  best = choices.min_by(((level, distance)) => {
    (low, high) = @extent_with(band, level)
    (max(distance, @gap + 1), max(high - low - rows, 0), high - low)
  })

  (best else panic("there are two choices")).0
}

// The heaviest bands are placed first, so the herd runs straight and the rest go around it.
fn arrange(bands: Bands, scale: Scale, gap: Int, rows: Int) -> Lanes {
  var neighbors = List.filled(bands.all.size, List<(Size, Size)>())
  for flow in bands.flows {
    neighbors[flow.to].push((flow.from, flow.hour))
    neighbors[flow.from].push((flow.to, flow.hour))
  }

  var order = List.filled_by(bands.all.size, id => id)
  var floor = Floor { scale, gap }
  var placed = Map<Size, Int>()
  weights = bands.all.map(band => band.sizes.sum())
  order.sort_by_int(id => -weights[id])
  for id in order {
    var trunk_level = 0, trunk_rows = 0
    for (trunk, hour) in neighbors[id] {
      trunk_level = placed.get(trunk) else continue
      trunk_rows = scale.rows(bands.all[trunk].size_at(hour))
      break
    }

    level = floor.level_beside(bands.all[id], trunk_level, trunk_rows, rows)
    floor.occupy(bands.all[id], level)
    placed[id] = level
  }

  levels = List.filled_by(
    bands.all.size,
    id => (placed.get(id) else panic("each band was placed")) - floor.low,
  )
  Lanes { scale, levels, height: floor.high - floor.low }
}

// The ways to try, from the roomiest. `percent` is the largest band's share of the rows.
table Spacing | percent: Int | gap: Int {
  roomy       | 40           | 2
  snug        | 40           | 1
  tight       | 28           | 1
  touching    | 28           | 0
}

// If even the tightest way doesn't fit in `rows`, the picture has to be scrolled.
pub fn Lanes.new(bands: Bands, rows: Size) -> Lanes {
  collars = bands.all.map(band => band.largest()).max() else panic("a season has a report")
  var lanes: Lanes? = none
  for spacing in Spacing.all {
    if lanes is some(tried) and tried.height <= rows { break }
    eighths = (rows * spacing.percent / 100 * 8).clamp(8, collars * 8)
    lanes = arrange(bands, Scale { eighths, collars }, spacing.gap, rows)
  }

  lanes else panic("there's a way to try")
}
