// Lists animals by name, under the groups that they're in.
import extra/tui { Frame, Run, Style }
import ./app { App }
import ./comparison { Comparison }
import ./entries { Entry }
import ./labels
import ./roll
import ./turn_ups { Absence, TurnUp }

// Some names, beside a title and their count.
pub data Section {
  title: Text,
  style: Style,
  collars: List<Size>,
  notes: List<Text> = [],
  marks_followed: Bool = true,
}

const title_width = 11
const last_heard_pattern = "Last heard on %-d %B at %H:%M"

// The collars were all in one band at this hour.
fn band_section(app: App, collars: [Size], hour: Size) -> Section {
  band = app.band_of(collars[0], hour)
  Section {
    title: if band.size_at(hour) == 1 { "Alone" } else { "Group {labels.letter(band)}" },
    style: Style { color: labels.color(band), bold: true },
    collars: copy collars,
  }
}

// Says which groups a collar's old companions are in, at the hour when it's heard again.
fn companions_note(app: App, absence: Absence, hour: Size) -> Text {
  if absence.companies.is_empty() { return "No old companions are heard" }

  places = absence.companies.map(company => {
    band = app.band_of(company.first, hour)
    if band.size_at(hour) == 1 {
      "{app.season.names[company.first]} alone"
    } else {
      "{company.count} in Group {labels.letter(band)}"
    }
  })

  "Old companions: {places.join(", ")}"
}

// Gives each different note once. One that isn't true of all the collars says whose it is.
fn shared_notes(app: App, turn_up: TurnUp, note_of: fn(Absence) -> Text) -> List<Text> {
  var owners = Map<Text, List<Size>>()
  for at, collar in turn_up.collars {
    owners.get_or_insert(note_of(turn_up.absences[at]), []).push(collar)
  }

  if owners.size == 1 { return owners.keys() }
  owners.map((note, own) => "{note} (for {own.map(collar => app.season.names[collar]).join(", ")})")
}

fn turn_up_section(app: App, turn_up: TurnUp) -> Section {
  Section {
    ..band_section(app, turn_up.collars, turn_up.hour),
    notes: shared_notes(app, turn_up, absence => companions_note(app, absence, turn_up.hour))
      + shared_notes(app, turn_up, absence => app.format(last_heard_pattern, absence.last_heard)),
  }
}

fn entry_sections(app: App, entry: Entry) -> List<Section> {
  match entry {
    :change(change) => change.sides.map(side => band_section(app, side, change.hour_apart()))
    :turn_up(turn_up) => [turn_up_section(app, turn_up)]
  }
}

// Lists every collar, at the cursor's hour.
pub fn roll_sections(app: App) -> List<Section> {
  called = roll.call(app.braid.groups[app.hour()])
  others = [
    Section { title: "Alone", style: Style { bold: true }, collars: called.alone },
    Section {
      title: "Silent",
      style: Style { ..labels.muted, bold: true },
      collars: called.silent,
    },
  ]

  called.groups.map(group => band_section(app, group, app.hour()))
    + others.filter(section => not section.collars.is_empty())
}

// Returns the title and the collars of the parting, reunion or turn-up at the cursor.
pub fn of_entry(app: App) -> (Text, List<Section>)? {
  index = try app.entry_index()
  entry = app.braid.entries[index]
  number = app.braid.entries[..index + 1].count(each => each.kind() == entry.kind())
  total = app.braid.entries.count(each => each.kind() == entry.kind())
  ("{entry.kind().title} {number} of {total}", entry_sections(app, entry))
}

pub fn of_roll(app: App) -> (Text, List<Section>) { ("Who is where", roll_sections(app)) }

// Lists the parts that aren't empty, in the same way whichever animal is followed.
pub fn comparison_sections(found: Comparison) -> List<Section> {
  plain = Section { title: "", style: Style { bold: true }, collars: [], marks_followed: false }
  sections = [
    Section { ..plain, title: "Left", collars: found.left },
    Section { ..plain, title: "Joined", collars: found.joined },
    Section { ..plain, title: "Stayed", collars: found.stayed },
    Section {
      ..plain,
      title: "Silent",
      style: Style { ..labels.muted, bold: true },
      collars: found.silent,
      notes: ["In the herd at the earlier hour, and not heard at the later."],
    },
    Section {
      ..plain,
      title: "Present",
      collars: found.present,
      notes: ["Not heard at the earlier hour, and in the herd at the later."],
    },
    Section {
      ..plain,
      title: "Elsewhere",
      collars: found.elsewhere,
      notes: ["Not heard at the earlier hour, and outside the herd at the later."],
    },
  ]

  sections.filter(section => not section.collars.is_empty())
}

// Says where one collar is at the cursor's hour.
pub fn whereabouts(app: App, collar: Size) -> Run {
  if app.braid.groups[app.hour()][collar] is none {
    return Run { text: "Silent", style: labels.muted }
  }

  section = band_section(app, [collar], app.hour())
  Run { text: section.title, style: section.style }
}

// The animal that's followed comes first, so that it's never cut off.
fn name_runs(app: App, collars: [Size], followed: Size?) -> List<Run> {
  var runs = List<Run>()
  for at, collar in collars.sorted_by(collar => collar != followed) {
    if at > 0 { runs.push(Run { text: ", " }) }
    runs.push(Run { text: app.season.names[collar], style: Style { reverse: collar == followed } })
  }

  runs
}

// Returns an entry's row in the log, with as many whole names as fit.
pub fn log_row(app: App, entry: Entry, columns: Size) -> List<Run> {
  when = app.format("%e %b %Y %H:%M", entry.hour())
  counts = entry.parties().map(party => "{party.size}").join("+")
  start = Run { text: "{when}  {entry.kind().title.pad_end(9)}  {counts.pad_end(7)}  " }
  var row = [start] + name_runs(app, entry.movers(), app.followed)
  if tui.row_width(row) <= columns { return row }

  // The names and the commas take turns, after the start.
  var end = 1, width = tui.row_width(row[..1]) + 1
  while end + 2 <= row.size and width + tui.row_width(row[end..end + 2]) <= columns {
    width += tui.row_width(row[end..end + 2])
    end += 2
  }

  row.truncate(end)
  row + [Run { text: "…" }]
}

// Returns a section's names, wrapped beside its title.
fn name_rows(app: App, section: Section, columns: Size) -> List<List<Run>> {
  count = "{section.collars.size}"
  title = "{section.title.pad_end(max(title_width - count.size - 1, 0))} {count}  "
  followed = if section.marks_followed { app.followed } else { none }
  var rows = tui.wrap(name_runs(app, section.collars, followed), max(columns - title.size, 1))
  for at, edit row in rows {
    row.insert(
      0,
      if at == 0 {
        Run { text: title, style: section.style }
      } else {
        Run { text: " ".repeat(title.size) }
      },
    )
  }

  rows
}

// Returns the rows of a section's names, and those of each of its notes.
pub fn paragraphs_of(app: App, section: Section, columns: Size) -> List<List<List<Run>>> {
  [name_rows(app, section, columns)]
    + section.notes.map(note => tui.wrap([Run { text: note }], max(columns, 1)))
}

// Shares out the rows. Each paragraph gets one if it can, and the rest go to the shortest first,
// since the few who left say more than the many who stayed.
fn share_rows(needs: [Int], available: Int) -> List<Int> {
  var given = List.filled_by(needs.size, at => if at < available { 1 } else { 0 })
  for at in List.filled_by(needs.size, at => at).sorted_by(at => needs[at]) {
    given[at] += min(needs[at] - given[at], available - given.sum())
  }

  given
}

expect share_rows([5, 2, 1], 5) == [2, 2, 1] and share_rows([2, 2, 2], 2) == [1, 1, 0]

// Draws as much as fits, and marks where names are left out.
pub fn draw(edit frame: Frame, app: App, sections: [Section]) {
  wrapped = sections.flat_map(section => paragraphs_of(app, section, max(frame.columns - 2, 0)))
  is_crowded = wrapped.size > frame.rows
  given =
    share_rows(wrapped.map(rows => rows.size), max(frame.rows - if is_crowded { 1 } else { 0 }, 0))

  var top = 0
  for at, rows in wrapped {
    for row in rows[..given[at]] {
      frame.put_row(0, top, row)
      top += 1
    }

    if 0 < given[at] < rows.size {
      frame.put(tui.row_width(rows[given[at] - 1]), top - 1, " …", labels.muted)
    }
  }

  if is_crowded {
    frame.put(
      0,
      top,
      "and {given.count(rows => rows == 0)} more. Enter lists them all.",
      labels.muted,
    )
  }
}
