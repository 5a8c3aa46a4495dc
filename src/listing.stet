// Lists animals by name, under the groups that they're in.
import extra/tui { Frame, Run, Style }
import ./app { App }
import ./comparison { Comparison }
import ./events { Event }
import ./labels
import ./roll
import ./turn_ups { Absence, TurnUp }

pub data Entry {
  title: Text,
  style: Style,
  collars: List<Size>,
  notes: List<Text> = [],
  marks_followed: Bool = true,
}

const title_width = 11
const last_heard_pattern = "Last heard on %-d %B at %H:%M"

// The collars were all in one band at this hour.
fn band_entry(app: App, collars: [Size], hour: Size) -> Entry {
  band = app.band_of(collars[0], hour)
  Entry {
    title: if band.size_at(hour) == 1 { "Alone" } else { "Group {labels.letter(band)}" },
    style: Style { color: labels.color(band), bold: true },
    collars: copy collars,
  }
}

// Says which groups a collar's old companions are in, at the hour when it's heard again.
fn companions_note(app: App, absence: Absence, hour: Size) -> Text {
  if absence.companies.is_empty() { return "No old companions are heard" }

  places = absence.companies.map(company => {
    band = app.band_of(company.first, hour)
    if band.size_at(hour) == 1 {
      "{app.season.names[company.first]} alone"
    } else {
      "{company.count} in Group {labels.letter(band)}"
    }
  })

  "Old companions: {places.join(", ")}"
}

// Gives each different note once. One that isn't true of all the collars says whose it is.
fn shared_notes(app: App, turn_up: TurnUp, note_of: fn(Absence) -> Text) -> List<Text> {
  var owners = Map<Text, List<Size>>()
  for at, collar in turn_up.collars {
    owners.get_or_insert(note_of(turn_up.absences[at]), []).push(collar)
  }

  if owners.size == 1 { return owners.keys() }
  owners.map((note, own) => "{note} (for {own.map(collar => app.season.names[collar]).join(", ")})")
}

fn turn_up_entry(app: App, turn_up: TurnUp) -> Entry {
  Entry {
    ..band_entry(app, turn_up.collars, turn_up.hour),
    notes: shared_notes(app, turn_up, absence => companions_note(app, absence, turn_up.hour))
      + shared_notes(app, turn_up, absence => app.format(last_heard_pattern, absence.last_heard)),
  }
}

pub fn event_entries(app: App, event: Event) -> List<Entry> {
  match event {
    :change(change) => change.sides.map(side => band_entry(app, side, change.hour_apart()))
    :turn_up(turn_up) => [turn_up_entry(app, turn_up)]
  }
}

// Lists every collar, at the cursor's hour.
pub fn roll_entries(app: App) -> List<Entry> {
  called = roll.call(app.braid.groups[app.hour()])
  others = [
    Entry { title: "Alone", style: Style { bold: true }, collars: called.alone },
    Entry { title: "Silent", style: Style { ..labels.muted, bold: true }, collars: called.silent },
  ]

  called.groups.map(group => band_entry(app, group, app.hour()))
    + others.filter(entry => not entry.collars.is_empty())
}

// Lists the parts that aren't empty, in the same way whichever animal is followed.
pub fn comparison_entries(found: Comparison) -> List<Entry> {
  plain = Entry { title: "", style: Style { bold: true }, collars: [], marks_followed: false }
  entries = [
    Entry { ..plain, title: "Left", collars: found.left },
    Entry { ..plain, title: "Joined", collars: found.joined },
    Entry { ..plain, title: "Stayed", collars: found.stayed },
    Entry {
      ..plain,
      title: "Silent",
      style: Style { ..labels.muted, bold: true },
      collars: found.silent,
      notes: ["In the herd at the earlier hour, and not heard at the later."],
    },
    Entry {
      ..plain,
      title: "Present",
      collars: found.present,
      notes: ["Not heard at the earlier hour, and in the herd at the later."],
    },
    Entry {
      ..plain,
      title: "Elsewhere",
      collars: found.elsewhere,
      notes: ["Not heard at the earlier hour, and outside the herd at the later."],
    },
  ]

  entries.filter(entry => not entry.collars.is_empty())
}

// Says where one collar is at the cursor's hour.
pub fn whereabouts(app: App, collar: Size) -> Run {
  if app.braid.groups[app.hour()][collar] is none {
    return Run { text: "Silent", style: labels.muted }
  }

  entry = band_entry(app, [collar], app.hour())
  Run { text: entry.title, style: entry.style }
}

// The animal that's followed comes first, so that it's never cut off.
fn name_runs(app: App, collars: [Size], followed: Size?) -> List<Run> {
  var runs = List<Run>()
  for at, collar in collars.sorted_by(collar => collar != followed) {
    if at > 0 { runs.push(Run { text: ", " }) }
    runs.push(Run { text: app.season.names[collar], style: Style { reverse: collar == followed } })
  }

  runs
}

// Returns an event's row in the log, with as many whole names as fit.
pub fn log_row(app: App, event: Event, columns: Size) -> List<Run> {
  when = app.format("%e %b %Y %H:%M", event.hour())
  counts = event.parties().map(party => "{party.size}").join("+")
  start = Run { text: "{when}  {event.kind().title.pad_end(9)}  {counts.pad_end(7)}  " }
  var row = [start] + name_runs(app, event.movers(), app.followed)
  if tui.row_width(row) <= columns { return row }

  // The names and the commas take turns, after the start.
  var end = 1, width = tui.row_width(row[..1]) + 1
  while end + 2 <= row.size and width + tui.row_width(row[end..end + 2]) <= columns {
    width += tui.row_width(row[end..end + 2])
    end += 2
  }

  row.truncate(end)
  row + [Run { text: "…" }]
}

// Returns an entry's names, wrapped beside its title.
fn name_rows(app: App, entry: Entry, columns: Size) -> List<List<Run>> {
  count = "{entry.collars.size}"
  title = "{entry.title.pad_end(max(title_width - count.size - 1, 0))} {count}  "
  followed = if entry.marks_followed { app.followed } else { none }
  var rows = tui.wrap(name_runs(app, entry.collars, followed), max(columns - title.size, 1))
  for at, edit row in rows {
    row.insert(
      0,
      if at == 0 {
        Run { text: title, style: entry.style }
      } else {
        Run { text: " ".repeat(title.size) }
      },
    )
  }

  rows
}

// Returns the rows of an entry's names, and those of each of its notes.
pub fn paragraphs_of(app: App, entry: Entry, columns: Size) -> List<List<List<Run>>> {
  [name_rows(app, entry, columns)]
    + entry.notes.map(note => tui.wrap([Run { text: note }], max(columns, 1)))
}

// Shares out the rows. Each paragraph gets one if it can, and the rest go to the shortest first,
// since the few who left say more than the many who stayed.
fn share_rows(needs: [Int], available: Int) -> List<Int> {
  var given = List.filled_by(needs.size, at => if at < available { 1 } else { 0 })
  for at in List.filled_by(needs.size, at => at).sorted_by(at => needs[at]) {
    given[at] += min(needs[at] - given[at], available - given.sum())
  }

  given
}

expect share_rows([5, 2, 1], 5) == [2, 2, 1] and share_rows([2, 2, 2], 2) == [1, 1, 0]

// Draws as much as fits, and marks where names are left out.
pub fn draw(edit frame: Frame, app: App, entries: [Entry]) {
  wrapped = entries.flat_map(entry => paragraphs_of(app, entry, max(frame.columns - 2, 0)))
  is_crowded = wrapped.size > frame.rows
  given =
    share_rows(wrapped.map(rows => rows.size), max(frame.rows - if is_crowded { 1 } else { 0 }, 0))

  var top = 0
  for at, rows in wrapped {
    for row in rows[..given[at]] {
      frame.put_row(0, top, row)
      top += 1
    }

    if 0 < given[at] < rows.size {
      frame.put(tui.row_width(rows[given[at] - 1]), top - 1, " …", labels.muted)
    }
  }

  if is_crowded {
    frame.put(
      0,
      top,
      "and {given.count(rows => rows == 0)} more. Enter lists them all.",
      labels.muted,
    )
  }
}
