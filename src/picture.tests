import ./helpers { app_in }

// Returns the rows that have more in them than the cursor, with a column for each hour.
fn drawn(app: App, rows: Size, scroll: Int = 0) -> List<Text> {
  var frame = Frame.new((app.season.hour_count(), rows))
  draw(edit frame, app, Lanes.new(app.braid.bands, rows), scroll)
  lines: List<Text> = frame.text().lines().map(line => copy line.trim_end())
  lines.filter(line => line != "┊")
}

fn line_of(runs: [(Str, Int)]) -> Text { runs.map(((mark, hours)) => mark.repeat(hours)).join("") }

test "a group curves away from the herd and back, and each is as thick as its collars" {
  herd = line_of([("a", 40)])
  away = line_of([("a", 8), ("b", 24), ("a", 8)])
  expect drawn(app_in([herd, herd, away, away]), 10) == [
    "┊           ▄▇████████████▇▄",
    "┊        ▂▅███████B 2████████▅▂",
    "████████████▀▔            ▔▀████████████",
    "██████████▀                  ▀██████████",
    "██A 4█████████████████████████████A 4███",
    "██████████████████A 2███████████████████",
  ]
}

test "a band thins when collars fall silent, and is dotted while they all are" {
  failing = line_of([("a", 6), (".", 14), ("a", 4)])
  later = line_of([("a", 12), (".", 8), ("a", 4)])
  expect drawn(app_in([failing, later, later]), 10).join("\n") == """
    ██████              ████
    ████████████        ████
    ████████████┄┄┄┄┄┄┄┄████
    """
}

test "a braid that's too tall scrolls as far as its ends" {
  app = app_in(["a", "b", "c", "d", "e", "f", "g", "h"].map(place => place.repeat(16)))
  seen = [-99, 0, 99].flat_map(scroll => drawn(app, 4, scroll)).join("\n")
  expect app.season.names.all(name => seen.contains(name)) and seen.contains("more")
  expect scroll_within(app, Lanes.new(app.braid.bands, 4), 4, 99) <= 4
}

test "a thread goes with its animal, and no line leads to its silence" {
  herd = line_of([("a", 40)])
  var app = app_in([herd, herd, line_of([("a", 4), ("b", 14), ("a", 10), (".", 8), ("a", 4)])])
  app.followed = 2
  expect drawn(app, 10).join("\n") == """
    ┊        ╔R3═╗
    ┊      ╔═╝   ╚═╗
    ████╔══╝       ╚══╗█████████        ████
    ════╝█████████████╚═════════████████════
    █████████A 2███████████████A 2██████████
    """
}

test "a braid that's too tall shows the animal that's followed" {
  var app = app_in(["a", "b", "c", "d", "e", "f", "g", "h"].map(place => place.repeat(16)))
  app.followed = each(0..8)
  expect drawn(app, 4).any(line => line.contains("═"))
}
