// Draws the braid.
import extra/tui { Color, Frame, Style }
import ./app { App }
import ./labels
import ./lanes { Lanes }
import ./ribbons { Ribbon, Ribbons, Slice }
import ./sketch { Sketch, Weight }

fn sketch_ribbon(edit sketch: Sketch, ribbon: Ribbon, color: Color) {
  for at, slice in ribbon.slices {
    (column, last) = (ribbon.first + at, ribbon.slices[max(at - 1, 0)])
    if slice.line_weight() is some(weight) {
      sketch.line(column, last.bottom.floor_div(8), slice.middle_level(), weight, color)
    } else {
      // On a steep slope, it's stretched to touch the column before.
      sketch.fill(column, min(slice.bottom, last.top()), max(slice.top(), last.bottom), color)
    }
  }
}

// A label is dark on a thick band, and takes the place of a thin one. It's left out on a slope or a
// crossing.
fn put_label(edit frame: Frame, sketch: Sketch, column: Int, level: Int, text: Str, color: Color) {
  behind = List.filled_by(tui.display_width(text), at => sketch.background(column + at, level))
  if behind.all(found => found == color) {
    frame.put(column, sketch.row_of(level), text, labels.on_color(color))
  } else if behind.all(found => found is none) {
    frame.put(column, sketch.row_of(level), text, Style { color })
  }
}

fn band_label(app: App, id: Size, slice: Slice) -> Text {
  if slice.count > 1 {
    return "{labels.letter(app.braid.bands.all[id])} {slice.count}"
  }

  for collar, name in app.season.names {
    if app.braid.bands.of_collar(collar, slice.hour) == id { return name }
  }

  "silent"
}

// Labels each stretch of a band between its partings and reunions, where there's room.
fn label_bands(edit frame: Frame, app: App, ribbons: Ribbons, sketch: Sketch) {
  var ends = List.filled(ribbons.by_band.size, List<Int>())
  for flow in app.braid.bands.flows {
    for id in [flow.from, flow.to] {
      ends[id].push(app.timeline.column_of(flow.hour, frame.columns))
    }
  }

  for id, ribbon in ribbons.by_band {
    var from = ribbon.first
    last = ribbon.first + ribbon.slices.size
    for end in ends[id].filter(end => ribbon.first < end < last) + [last] {
      if ribbon.at((from + end) / 2) is some(slice) {
        text = band_label(app, id, slice)
        width = tui.display_width(text)
        color = labels.color(app.braid.bands.all[id])
        if end - from >= width + 4 {
          put_label(edit frame, sketch, (from + end - width) / 2, slice.middle_level(), text, color)
        }
      }

      from = end
    }
  }
}

// The thread runs along the middle of whichever band its animal is in, and breaks off in silence.
fn sketch_thread(edit sketch: Sketch, app: App, ribbons: Ribbons, collar: Size, columns: Size) {
  var last: Int? = none
  for column in 0..columns {
    id = app.braid.bands.of_collar(collar, app.timeline.middle_hour(column, columns))
    level = id.map(
      band => (ribbons.by_band[band].at(column)
        else panic("a band is in each of its columns")).middle_level()
    )
    if level is some(now) { sketch.line(column, last else now, now, :double, :usual) }
    last = level
  }
}

// Returns the band to keep in sight: the followed animal's, or the one that parts, joins or turns
// up.
fn focus(app: App) -> Size {
  bands = app.braid.bands
  if app.followed is some(collar) and bands.of_collar(collar, app.hour()) is some(id) { return id }
  entry = app.entry() else return 0
  bands.of_collar(entry.movers()[0], entry.hour_apart()) else panic("a mover is heard")
}

// Returns the level to show in the top row.
fn top_level(app: App, lanes: Lanes, rows: Int, scroll: Int) -> Int {
  if lanes.height <= rows { return (lanes.height + rows) / 2 - 1 }
  centered = (lanes.levels[focus(app)] + rows / 2).clamp(rows - 1, lanes.height - 1)
  (centered + scroll).clamp(rows - 1, lanes.height - 1)
}

// Returns how far `scroll` really moves the picture, so that it doesn't run on past the end.
pub fn scroll_within(app: App, lanes: Lanes, rows: Int, scroll: Int) -> Int {
  top_level(app, lanes, rows, scroll) - top_level(app, lanes, rows, 0)
}

pub fn draw(edit frame: Frame, app: App, lanes: Lanes, scroll: Int) {
  (columns, rows, bands) = (frame.columns, frame.rows, app.braid.bands)
  if columns == 0 { return }
  top = top_level(app, lanes, rows, scroll)
  ribbons = Ribbons.new(bands, lanes, app.timeline, columns)

  var sketch = Sketch.new(columns, rows, top)
  for crossing in ribbons.crossings {
    weight: Weight = if crossing.flow.count > 1 { :heavy } else { :light }
    sketch.line(
      crossing.column,
      crossing.from_level,
      crossing.to_level,
      weight,
      labels.color(bands.all[crossing.flow.from]),
    )
  }

  for id, ribbon in ribbons.by_band {
    sketch_ribbon(edit sketch, ribbon, labels.color(bands.all[id]))
  }

  cursor = app.timeline.column_of(app.hour(), columns)
  for row in 0..rows { frame.put(cursor, row, "┊", Style {}) }
  sketch.paint(edit frame)
  if app.followed is some(collar) {
    var thread = Sketch.new(columns, rows, top)
    sketch_thread(edit thread, app, ribbons, collar, columns)
    sketch.paint_over(edit frame, thread, behind => if behind is some(color) {
      labels.on_color(color)
    } else {
      labels.thread
    })
  }

  label_bands(edit frame, app, ribbons, sketch)

  if top < lanes.height - 1 { frame.put(0, 0, "↑ more ", Style { bold: true }) }
  if top >= rows { frame.put(0, rows - 1, "↓ more ", Style { bold: true }) }
}
