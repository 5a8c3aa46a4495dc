// Draws where the groups are at the cursor, and where its entry happened.
import extra/tui { Frame, Style }
import ./app { App }
import ./geo
import ./labels
import ./land { Spot }
import ./roll

pub type Reach = whole_land | close_up

// A cell has two dots across and four down, which makes the dots about square.
type Window { middle: Spot, meters_per_dot: F64, columns: Size, rows: Size }

// A herd that stands still is shown on a map at least this wide.
const least_meters = 1000.0

fn Window.around(spots: [Spot], columns: Size, rows: Size) -> Window {
  require not spots.is_empty(), columns > 0, rows > 0

  var west = spots[0].0, east = west, south = spots[0].1, north = south
  for (x, y) in spots {
    (west, east, south, north) = (min(west, x), max(east, x), min(south, y), max(north, y))
  }

  across = max(east - west, least_meters) / F64(columns * 2)
  down = max(north - south, least_meters) / F64(rows * 4)
  Window {
    middle: ((west + east) / 2.0, (south + north) / 2.0),
    meters_per_dot: max(across, down) * 1.05,
    columns,
    rows,
  }
}

// Returns the dot's column and row, or none if it's outside.
fn Window.dot(self, spot: Spot) -> (Int, Int)? {
  x = (spot.0 - @middle.0) / @meters_per_dot + F64(@columns)
  y = (@middle.1 - spot.1) / @meters_per_dot + F64(@rows * 2)
  (try x.floor().to_int(0, @columns * 2 - 1), try y.floor().to_int(0, @rows * 4 - 1))
}

const braille_bits: [[u32; 2]; 4] = [[0x01, 0x08], [0x02, 0x10], [0x04, 0x20], [0x40, 0x80]]

fn Window.put_dots(self, edit frame: Frame, spots: [Spot], style: Style) {
  var cells = Map<(Int, Int), u32>()
  for spot in spots {
    (x, y) = @dot(spot) else continue
    cells.get_or_insert((x / 2, y / 4), 0) |= braille_bits[y % 4][x % 2]
  }

  for (column, row), bits in cells {
    frame.put(column, row, "{Char.of(0x2800 + bits) else panic("it's braille")}", style)
  }
}

fn Window.put_mark(self, edit frame: Frame, spot: Spot, text: Str, style: Style) {
  if @dot(spot) is some((x, y)) { frame.put(x / 2, y / 4, text, style) }
}

fn Window.put_scale(self, edit frame: Frame, row: Int) {
  meters_per_column = @meters_per_dot * 2.0
  lengths = List.filled_by(21, at => [1, 2, 5][at % 3] * 10.pow(1 + at / 3))
  meters =
    lengths.last_where(length => F64(length) <= meters_per_column * F64(@columns) / 3.0) else return
  bar = "━".repeat((F64(meters) / meters_per_column).round().to_int_clamped(1, @columns))
  frame.put(0, row, "{bar} {labels.distance(meters)}", labels.muted)
  frame.put(@columns - 2, row, "N↑", labels.muted)
}

// Some collars that are together at `hour`, and where they walked in the hours around it.
type Party { mark: Text, style: Style, spot: Spot, trail: List<Spot> }

fn party(app: App, collars: [Size], hour: Size, from: Int, to: Int) -> Party {
  band = app.band_of(collars[0], hour)
  var trail = List<Spot>()
  for positions in app.season.positions[max(from, 0)..min(to + 1, app.season.hour_count())] {
    points = collars.filter_map(collar => positions[collar].point())
    if not points.is_empty() { trail.push(app.land.plane.project(geo.center(points))) }
  }

  Party {
    mark: if band.size_at(hour) == 1 { "•" } else { labels.letter(band) },
    style: Style { color: labels.color(band), bold: true },
    spot: app.land.plane.project(app.season.center_of(collars, hour)),
    trail,
  }
}

// At a parting, each side is marked where it has got to, and at a reunion, where it came from.
fn parties(app: App) -> List<Party> {
  hour = app.hour()
  some(:change(change)) = app.entry() else return roll.parts(app.braid.groups[hour])
    .map(part => party(app, part, hour, hour - app.span, hour))

  change.sides.map(side => {
    found = party(app, side, change.hour_apart(), hour - app.span, hour + app.span)
    Party {
      ..found,
      spot: found.trail[if change.kind is :parting { found.trail.size - 1 } else { 0 }],
    }
  })
}

pub fn draw(edit frame: Frame, app: App, reach: Reach) {
  if frame.columns == 0 or frame.rows < 2 { return }
  shown = parties(app)
  place = app.entry().map(entry => app.land.plane.project(entry.place(app.season)))
  followed = app.followed.map(collar => app.season.positions[app.hour()][collar].point()) else none

  var in_view = shown.flat_map(one => one.trail)
  if place is some(spot) { in_view.push(spot) }
  if reach is :whole_land or in_view.is_empty() { in_view.extend(app.land.spots) }
  window = Window.around(in_view, frame.columns, frame.rows - 1)

  if reach is :whole_land { window.put_dots(edit frame, app.land.spots, labels.muted) }
  for one in shown { window.put_dots(edit frame, one.trail, one.style) }
  for one in shown.reversed() { window.put_mark(edit frame, one.spot, one.mark, one.style) }
  if followed is some(point) {
    window.put_mark(edit frame, app.land.plane.project(point), "@", labels.thread)
  }

  if place is some(spot) {
    window.put_mark(edit frame, spot, "X", Style { bold: true, reverse: true })
  }

  window.put_scale(edit frame, frame.rows - 1)
}
