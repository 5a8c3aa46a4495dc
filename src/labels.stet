// The words and colors that stand for things, wherever they're shown.
import extra/tui { Color, Style }
import ./bands { Band }
import ./geo { Point }

pub const muted = Style { color: :numbered(244) }
pub const thread = Style { bold: true }

// These can be told apart on a dark screen or a light one, and black can be read on each.
const band_colors: [u8; 8] = [74, 214, 114, 204, 141, 185, 43, 173]
const lone_color: u8 = 138

pub fn color(band: Band) -> Color {
  :numbered(
    if band.letter is some(letter) { band_colors[letter % band_colors.size] } else { lone_color }
  )
}

pub fn on_color(background: Color) -> Style {
  Style { color: :numbered(16), background, bold: true }
}

// Goes from A to Z, and then from A2.
pub fn letter(band: Band) -> Text {
  number = band.letter else return ""
  name = Char('A' + u8(number % 26))
  if number < 26 { "{name}" } else { "{name}{number / 26 + 1}" }
}

pub fn distance(meters: Int) -> Text {
  if meters < 1000 { "{meters} m" } else { "{F64(meters) / 1000.0} km" }
}

pub fn place(point: Point) -> Text {
  (latitude, longitude) = point.degrees()
  north = "{latitude.abs().to_fixed(3)}°{if latitude < 0.0 { "S" } else { "N" }}"
  east = "{longitude.abs().to_fixed(3)}°{if longitude < 0.0 { "W" } else { "E" }}"
  "{north} {east}"
}

pub fn least_size(size: Int) -> Text { "size {size} or more" }

pub fn duration(hours: Int) -> Text {
  if hours > 24 and hours % 24 == 0 { "{hours / 24} days" } else { "{hours} h" }
}

expect distance(500) == "500 m" and distance(1500) == "1.5 km" and distance(2000) == "2 km"
expect duration(24) == "24 h" and duration(36) == "36 h" and duration(48) == "2 days"
expect letter(Band { first: 0, letter: 1 }) == "B" and letter(Band { first: 0, letter: 26 }) == "A2"
