// The log as CSV.
import csv
import ./app { App }

// Rounding comes first, so that a place just south or west of zero isn't -0.000.
fn degrees_cell(degrees: F64) -> Text { degrees.round_to(3).to_fixed(3) }

expect degrees_cell(-33.4567) == "-33.457" and degrees_cell(-0.0001) == "0.000"

pub fn text_of(app: App) -> Text {
  var writer = csv.Writer.for_programs(',', line_ending: :lf)
  writer.write_row(["entry", "time", "kind", "latitude", "longitude", "count", "collars"])
  for at, index in app.kept() {
    entry = app.braid.entries[index]
    (latitude, longitude) = entry.place(app.season).degrees()
    for party in entry.parties() {
      writer.write_row([
        "{at + 1}",
        app.format("%Y-%m-%d %H:%M", entry.hour()),
        entry.kind().title.lower_ascii(),
        degrees_cell(latitude),
        degrees_cell(longitude),
        "{party.size}",
        party.map(collar => app.season.names[collar]).join(", "),
      ])
    }
  }

  writer.take_text()
}
