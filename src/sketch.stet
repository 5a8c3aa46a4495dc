// A grid of cells for drawing bands and lines. Heights are counted upward, in levels (which are
// rows) or in eighths of one.
import extra/tui { Color, Frame, Style }

// The edges of its cell that a line touches.
data Arms { left: Bool = false, right: Bool = false, up: Bool = false, down: Bool = false }

pub type Weight = dotted | light | heavy | double

data Line { arms: Arms, weight: Weight, color: Color }

// The part of its cell that a band fills, in eighths. `above` is a band that fills the rest.
data Fill { bottom: Int, top: Int, color: Color, above: Color = :usual }

// A cell has only two colors, so two bands can share one only if they're stacked and fill it.
fn Fill.under(self, added: Fill) -> Fill {
  if @color == added.color {
    return Fill { ..self, bottom: min(@bottom, added.bottom), top: max(@top, added.top) }
  }

  if @bottom == 0 < added.bottom and added.top == 8 {
    return Fill { ..self, top: min(@top, added.bottom), above: added.color }
  }

  if added.bottom == 0 and added.top < 8 and @top == 8 { return Fill { ..added, above: @color } }
  if @top - @bottom > added.top - added.bottom { self } else { added }
}

data Cell { fill: Fill? = none, line: Line? = none }

pub type Sketch { columns: Size, rows: Size, top_level: Int, cells: List<Cell> }

pub fn Sketch.new(columns: Size, rows: Size, top_level: Int) -> Sketch {
  Sketch { columns, rows, top_level, cells: List.filled(columns * rows, Cell {}) }
}

pub fn Sketch.row_of(self, level: Int) -> Int { @top_level - level }

// Returns none for a cell that's off the screen.
fn Sketch.index(self, column: Int, level: Int) -> Size? {
  row = @row_of(level)
  if 0 <= column < @columns and 0 <= row < @rows { row * @columns + column } else { none }
}

// Fills a column between two heights in eighths.
pub fn Sketch.fill(edit self, column: Int, bottom: Int, top: Int, color: Color) {
  for level in bottom.floor_div(8)..top.ceil_div(8) {
    edit cell = @cells[@index(column, level) else continue]
    added = Fill { bottom: max(bottom - level * 8, 0), top: min(top - level * 8, 8), color }
    cell.fill = if cell.fill is some(had) { had.under(added) } else { added }
  }
}

// Draws a line that comes into a column at the level `from`, and leaves it at `to`.
pub fn Sketch.line(edit self, column: Int, from: Int, to: Int, weight: Weight, color: Color) {
  (low, high) = (min(from, to), max(from, to))
  for level in low..=high {
    edit cell = @cells[@index(column, level) else continue]
    had = cell.line?.arms else Arms {}
    arms = Arms {
      left: had.left or level == from,
      right: had.right or level == to,
      up: had.up or level < high,
      down: had.down or level > low,
    }

    cell.line = Line { arms, weight, color }
  }
}

// The light character, the heavy one and the double one.
table line_glyphs(left: Bool, right: Bool, up: Bool, down: Bool) -> [Str; 3] {
  _     | _     | false | false => ["─", "━", "═"]
  false | false | _     | _     => ["│", "┃", "║"]
  true  | false | true  | false => ["╯", "┛", "╝"]
  true  | false | false | true  => ["╮", "┓", "╗"]
  false | true  | true  | false => ["╰", "┗", "╚"]
  false | true  | false | true  => ["╭", "┏", "╔"]
  true  | false | true  | true  => ["┤", "┫", "╣"]
  false | true  | true  | true  => ["├", "┣", "╠"]
  true  | true  | true  | false => ["┴", "┻", "╩"]
  true  | true  | false | true  => ["┬", "┳", "╦"]
  true  | true  | true  | true  => ["┼", "╋", "╬"]
}

fn Line.glyph(self) -> Str {
  [light, heavy, double] = line_glyphs(@arms.left, @arms.right, @arms.up, @arms.down)
  match @weight {
    :dotted => if light == "─" { "┄" } else { light }
    :light => light
    :heavy => heavy
    :double => double
  }
}

const lower_blocks: [Str; 8] = ["▁", "▂", "▃", "▄", "▅", "▆", "▇", "█"]

// A level band stands on the bottom of a cell, where there's a character for each eighth. The
// others are only needed on slopes, and are rougher.
fn Fill.glyph(self) -> Str {
  if @bottom <= 2 {
    lower_blocks[@top - 1]
  } else if @top < 7 {
    "━"
  } else if @bottom < 7 {
    "▀"
  } else {
    "▔"
  }
}

// Returns the color of the band that fills most of a cell.
pub fn Sketch.background(self, column: Int, level: Int) -> Color? {
  fill = try @cells[try @index(column, level)].fill
  if fill.top - fill.bottom >= 5 { fill.color } else { none }
}

// Draws the lines of `over` on top of this sketch, which is already painted and is the same size.
pub fn Sketch.paint_over(self, edit frame: Frame, over: Sketch, style: fn(Color?) -> Style) {
  for at, cell in over.cells {
    line = cell.line else continue
    (column, row) = (at % @columns, at / @columns)
    frame.put(column, row, line.glyph(), style(@background(column, @top_level - row)))
  }
}

// Lines pass behind bands.
pub fn Sketch.paint(self, edit frame: Frame) {
  for at, cell in @cells {
    (column, row) = (at % @columns, at / @columns)
    if cell.fill is some(fill) {
      frame.put(column, row, fill.glyph(), Style { color: fill.color, background: fill.above })
    } else if cell.line is some(line) {
      frame.put(column, row, line.glyph(), Style { color: line.color })
    }
  }
}

test "bands are drawn to an eighth of a row, and lines turn corners and pass behind them" {
  var sketch = Sketch.new(4, 3, 2), frame = Frame.new((4, 3))
  sketch.fill(0, 0, 11, :red)
  sketch.fill(1, 4, 8, :red)
  sketch.line(1, 0, 2, :light, :red)
  sketch.line(2, 2, 1, :heavy, :red)
  sketch.line(3, 1, 1, :dotted, :red)
  sketch.line(4, 9, -9, :light, :red)
  sketch.paint(edit frame)
  expect frame.text().lines().map(line => line.trim_end()) == [" ╭┓", "▃│┗┄", "█▀"]
}
