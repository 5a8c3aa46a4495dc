// The boxes that open over the screen. Each holds its own state, and takes all the keys.
import extra/term_ui as ui
import extra/tui { Key, Run, Style }
import ./app { App }
import ./comparison { Comparison }
import ./labels
import ./listing

pub data Search { query: Text = "", selected: Size = 0 }

// The log's place is among all the entries, so that it outlasts a change of size.
pub type Dialog =
  | everyone
  | follow(Search)
  | log(place: Size)
  | comparison(earlier: Size, later: Size, Comparison)
  | help

// It's `chosen` if it has closed on an entry to jump to, or an animal to follow.
pub type Outcome = open | closed | chosen

pub fn show(edit dialog: Dialog, edit app: App) -> Outcome {
  match edit dialog {
    :everyone => show_everyone(app)
    :follow(search) => show_search(edit search, edit app)
    :log(place) => show_log(edit place, edit app)
    :comparison(earlier, later, found) => show_comparison(app, earlier, later, found)
    :help => show_help()
  }
}

// Esc closes every dialog, and each has its own other keys that do.
fn outcome_of_keys(closers: [Key]) -> Outcome {
  if ui.is_pressed(:escape) or closers.any(key => ui.is_pressed(key)) { :closed } else { :open }
}

// `rows_for` wraps the names to a number of columns.
fn scrolling_names(rows_for: fn(Size) -> List<List<Run>>) {
  ui.with_size((columns, _) => {
    // The scroll bar takes a column.
    rows = rows_for(max(columns - 1, 0))
    ui.scroll_list("names", rows.size, at => ui.styled_text(rows[at], wraps: false))
  })

  ui.label("↑↓ scroll  Esc close", style: labels.muted)
}

fn everyone_rows(app: App, columns: Size) -> List<List<Run>> {
  var rows = List<List<Run>>()
  for (title, sections) in [listing.of_entry(app), listing.of_roll(app)].filter_map(
    found => found
  ) {
    if not rows.is_empty() { rows.push([]) }
    rows.push([Run { text: title, style: Style { underline: true } }])
    for section in sections {
      rows.append(listing.paragraphs_of(app, section, columns).join([]))
    }
  }

  rows
}

fn show_everyone(app: App) -> Outcome {
  var outcome = Outcome.open
  title = app.format("Everyone on %-d %B at %H:%M", app.hour())
  ui.dialog("everyone", title, width: :percent(90), height: :percent(80), () => {
    scrolling_names(columns => everyone_rows(app, columns))
    outcome = outcome_of_keys([:enter, :char('q')])
  })

  outcome
}

fn show_comparison(app: App, earlier: Size, later: Size, found: Comparison) -> Outcome {
  var outcome = Outcome.open
  title = "The herd from {app.date_and_hour(earlier)} to {app.date_and_hour(later)}"
  ui.dialog("comparison", title, width: :percent(90), height: :percent(80), () => {
    scrolling_names(
      columns => listing.comparison_sections(found)
        .flat_map(section => listing.paragraphs_of(app, section, columns).join([]))
    )
    outcome = outcome_of_keys([:char('c'), :char('q')])
  })

  outcome
}

fn show_search(edit search: Search, edit app: App) -> Outcome {
  var outcome = Outcome.open
  ui.dialog("follow", "Follow an animal", height: :percent(70), () => {
    is_chosen = ui.text_input("name", edit search.query, placeholder: "Type a name")
    if ui.has_changed("query", search.query) { search.selected = 0 }

    found = app.search(search.query.trim())
    search.selected = ui.list(
      "found",
      found.size,
      search.selected,
      takes_focus: false,
      item: at => {
        collar = found[at]
        ui.row(gap: 1, children: () => {
          ui.label(app.season.names[collar], width: :fill)
          ui.styled_text([listing.whereabouts(app, collar)], wraps: false)
        })
      },
    )

    ui.label("↑↓ choose  Enter follow  Esc close", style: labels.muted)
    outcome = outcome_of_keys([])
    if is_chosen and found.get(search.selected) is some(collar) {
      (app.followed, outcome) = (collar, :chosen)
    }
  })

  outcome
}

// These work both in the log and with no dialog open.
pub fn size_keys(edit app: App) {
  if ui.is_pressed(:char('s')) { app.step_size(:less) }
  if ui.is_pressed(:char('S')) { app.step_size(:more) }
}

// A followed animal's own entries are listed at any size, so then this counts those that aren't.
fn log_heading(app: App, listed: Size) -> Text {
  var heading = "{listed.with_commas()} of {app.braid.entries.size.with_noun("entry", "entries")}"
  if app.followed is some(collar) {
    heading.add(": those for {app.season.names[collar]}")
    hidden = app.braid.entries.count(entry => entry.involves(collar)) - listed
    if hidden > 0 { heading.add(", less {hidden.with_commas()} hidden by size") }
  } else if app.at_least > 1 {
    heading.add(": those of {labels.least_size(app.at_least)}")
  }

  heading
}

fn show_log(edit place: Size, edit app: App) -> Outcome {
  var outcome = Outcome.open
  ui.dialog("log", "Log of the season", width: :percent(90), height: :percent(80), () => {
    kept = app.kept()
    ui.label(log_heading(app, kept.size), style: Style { bold: true })

    // If the chosen entry is hidden, the next one stands in for it, or else the last.
    row = kept.find_where(index => index >= place) else max(kept.size - 1, 0)
    ui.with_size((columns, _) => {
      // The scroll bar takes a column.
      chosen = ui.list("entries", kept.size, row, at => {
        runs = listing.log_row(app, app.braid.entries[kept[at]], max(columns - 1, 0))
        ui.styled_text(runs, wraps: false)
      })

      if chosen != row { place = kept[chosen] }
    })

    ui.label("↑↓ choose  Enter jump  s S size  Esc close", style: labels.muted)
    size_keys(edit app)
    if kept.get(row) is some(index) and ui.is_pressed(:enter) {
      app.jump_to(index)
      outcome = :chosen
    } else {
      outcome = outcome_of_keys([:enter, :char('e'), :char('q')])
    }
  })

  outcome
}

// At 80 by 24, one more line would cover the top row.
pub const help = """
  ← →     Move through time. PgUp, PgDn, Home and End go further.
  + -     Zoom between the season and a day.
  n p     Jump to the next or previous parting, reunion or turn-up.
  e       Open the log of them all. Enter there jumps to one.
  s S     Step down or up the least size of the entries to show.
  b c     Set a bookmark, then list who left or joined the herd.
  f       Follow one animal. Esc lets it go.
  Enter   List every collar at this hour.
  m       Switch the map between the whole land and a close-up.
  t T     Shorten or lengthen the time that a split has to last.
  d D     Shorten or lengthen the distance that counts as near.
  ↑ ↓     Scroll a braid that's too tall for the screen.

  █▆ ━━   A group, with its letter and how many collars it has.
  ── ══   An animal that's alone, and the animal that you follow.
  ░░      Silent collars. Nobody knows where those animals are.
  ┄┄      A group whose collars are all silent.
  < > ×   A parting, a reunion, or both.
  *       A turn-up: heard again, away from its old companions.
  X @ •   On the map: where it happened, your animal, a lone one.
  """

fn show_help() -> Outcome {
  var outcome = Outcome.open
  ui.dialog("help", "Keys and signs", width: :fixed(70), () => {
    ui.text(help)
    outcome = outcome_of_keys([:enter, :char('?'), :char('q')])
  })

  outcome
}
