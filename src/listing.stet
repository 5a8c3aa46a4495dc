// Lists animals by name, under the groups that they're in.
import extra/tui { Frame, Run, Style }
import ./app { App }
import ./changes { Change }
import ./labels
import ./roll

pub data Entry { title: Text, style: Style, collars: List<Size> }

const title_width = 11

// The collars were all in one band at this hour.
fn band_entry(app: App, collars: [Size], hour: Size) -> Entry {
  band = app.band_of(collars[0], hour)
  Entry {
    title: if band.size_at(hour) == 1 { "Alone" } else { "Group {labels.letter(band)}" },
    style: Style { color: labels.color(band), bold: true },
    collars: copy collars,
  }
}

pub fn side_entries(app: App, change: Change) -> List<Entry> {
  change.sides.map(side => band_entry(app, side, change.hour_apart()))
}

// Lists every collar, at the cursor's hour.
pub fn roll_entries(app: App) -> List<Entry> {
  called = roll.call(app.braid.groups[app.hour()])
  others = [
    Entry { title: "Alone", style: Style { bold: true }, collars: called.alone },
    Entry { title: "Silent", style: Style { ..labels.muted, bold: true }, collars: called.silent },
  ]

  called.groups.map(group => band_entry(app, group, app.hour()))
    + others.filter(entry => not entry.collars.is_empty())
}

// Says where one collar is at the cursor's hour.
pub fn whereabouts(app: App, collar: Size) -> Run {
  if app.braid.groups[app.hour()][collar] is none {
    return Run { text: "Silent", style: labels.muted }
  }

  entry = band_entry(app, [collar], app.hour())
  Run { text: entry.title, style: entry.style }
}

// The animal that's followed comes first, so that it's never cut off.
fn name_runs(app: App, collars: [Size]) -> List<Run> {
  var runs = List<Run>()
  for at, collar in collars.sorted_by(collar => collar != app.followed) {
    if at > 0 { runs.push(Run { text: ", " }) }
    runs.push(Run {
      text: app.season.names[collar],
      style: Style { reverse: collar == app.followed },
    })
  }

  runs
}

// Returns an entry's rows, with the names wrapped beside its title.
pub fn rows_of(app: App, entry: Entry, columns: Size) -> List<List<Run>> {
  count = "{entry.collars.size}"
  title = "{entry.title.pad_end(max(title_width - count.size - 1, 0))} {count}  "
  var rows = tui.wrap(name_runs(app, entry.collars), max(columns - title.size, 1))
  for at, edit row in rows {
    row.insert(
      0,
      if at == 0 {
        Run { text: title, style: entry.style }
      } else {
        Run { text: " ".repeat(title.size) }
      },
    )
  }

  rows
}

// Shares out the rows. Each entry gets one if it can, and the rest go to the shortest first, since
// the few who left say more than the many who stayed.
fn share_rows(needs: [Int], available: Int) -> List<Int> {
  var given = List.filled_by(needs.size, at => if at < available { 1 } else { 0 })
  for at in List.filled_by(needs.size, at => at).sorted_by(at => needs[at]) {
    given[at] += min(needs[at] - given[at], available - given.sum())
  }

  given
}

expect share_rows([5, 2, 1], 5) == [2, 2, 1] and share_rows([2, 2, 2], 2) == [1, 1, 0]

// Draws as much as fits, and marks where names are left out.
pub fn draw(edit frame: Frame, app: App, entries: [Entry]) {
  wrapped = entries.map(entry => rows_of(app, entry, max(frame.columns - 2, 0)))
  is_crowded = entries.size > frame.rows
  given =
    share_rows(wrapped.map(rows => rows.size), max(frame.rows - if is_crowded { 1 } else { 0 }, 0))

  var top = 0
  for at, rows in wrapped {
    for row in rows[..given[at]] {
      frame.put_row(0, top, row)
      top += 1
    }

    if 0 < given[at] < rows.size {
      frame.put(tui.row_width(rows[given[at] - 1]), top - 1, " …", labels.muted)
    }
  }

  if is_crowded {
    frame.put(
      0,
      top,
      "and {given.count(rows => rows == 0)} more. Enter lists them all.",
      labels.muted,
    )
  }
}
