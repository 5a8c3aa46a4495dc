// What the screen shows, and what each key does.
import extra/term_ui as ui
import extra/tui { Run, Style }
import ./app { App, Direction, Setting, Turn }
import ./axis
import ./comparison { Comparison }
import ./labels
import ./lanes { Lanes }
import ./listing
import ./picture
import ./small_map

pub type Dialog =
  | everyone
  | follow
  | log
  | comparison(earlier: Size, later: Size, Comparison)
  | help

// The lanes take a while to work out, so they're kept for as long as the height is the same.
pub data Layout { rows: Size, lanes: Frozen<Lanes> }

pub data State {
  app: App,
  dialog: Dialog? = none,
  layout: Layout? = none,
  scroll: Int = 0,
  reach: small_map.Reach = :whole_land,
  notice: Text = "",
  query: Text = "",
  selected: Size = 0,
  place_in_log: Size = 0,  // Among all the entries, so that it outlasts a change of size.
  bookmark: Size? = none,  // An hour.
}

// This runs again after every key, so apart from the layout, it changes the state only in a
// handler. `write` sends text straight to the terminal.
pub fn show(edit state: State, write: fn(Str)) {
  ui.with_size(height: :fixed(1), (columns, _) => header(state.app, columns))
  ui.canvas(height: :fixed(1), (edit frame) => axis.draw_dates(edit frame, state.app))
  ui.canvas(height: :fixed(1), (edit frame) => axis.draw_marks(edit frame, state.app))
  ui.with_size((_, rows) => braid_picture(edit state, rows))
  ui.canvas(height: :fixed(1), (edit frame) => axis.draw_silent(edit frame, state.app))
  ui.row(height: :percent(34), () => {
    details(state.app)
    map_panel(edit state)
  })

  status_line(edit state)

  time_keys(edit state.app)
  size_keys(edit state.app)
  if ui.is_pressed(:char('n')) { jump(edit state, :later) }
  if ui.is_pressed(:char('p')) { jump(edit state, :earlier) }
  if ui.is_pressed(:char('f')) {
    (state.dialog, state.query, state.selected) = (:follow, "", 0)
  }

  if ui.is_pressed(:char('e')) {
    (state.dialog, state.place_in_log) = (:log, state.app.place_in_log())
  }

  if ui.is_pressed(:char('b')) { set_bookmark(edit state) }
  if ui.is_pressed(:char('c')) { compare(edit state) }
  if ui.is_pressed(:char('t')) { adjust(edit state, :span, :less, write) }
  if ui.is_pressed(:char('T')) { adjust(edit state, :span, :more, write) }
  if ui.is_pressed(:char('d')) { adjust(edit state, :near, :less, write) }
  if ui.is_pressed(:char('D')) { adjust(edit state, :near, :more, write) }
  if ui.is_pressed(:char('?')) { state.dialog = :help }
  if ui.is_pressed(:escape) { state.app.followed = none }
  if ui.is_pressed(:enter) { state.dialog = :everyone }
  if ui.is_pressed(:char('q')) { ui.quit() }

  match state.dialog {
    none => {}
    some(:everyone) => everyone_dialog(edit state)
    some(:follow) => follow_dialog(edit state)
    some(:log) => log_dialog(edit state)
    some(:comparison(earlier, later, found)) => comparison_dialog(edit state, earlier, later, found)
    some(:help) => help_dialog(edit state)
  }
}

fn time_keys(edit app: App) {
  edit timeline = app.timeline
  if ui.is_pressed(:left) or ui.is_pressed(:char('h')) { timeline.move_by(-timeline.step()) }
  if ui.is_pressed(:right) or ui.is_pressed(:char('l')) { timeline.move_by(timeline.step()) }
  if ui.is_pressed(:page_up) { timeline.move_by(-timeline.width / 2) }
  if ui.is_pressed(:page_down) { timeline.move_by(timeline.width / 2) }
  if ui.is_pressed(:home) { timeline.center_on(0) }
  if ui.is_pressed(:end) { timeline.center_on(timeline.hour_count - 1) }
  if ui.is_pressed(:char('+')) or ui.is_pressed(:char('=')) { timeline.zoom_in() }
  if ui.is_pressed(:char('-')) { timeline.zoom_out() }
}

fn size_keys(edit app: App) {
  if ui.is_pressed(:char('s')) { app.step_size(:less) }
  if ui.is_pressed(:char('S')) { app.step_size(:more) }
}

// Returns words such as " of size 3 or more for Muzet", or nothing if every entry is kept.
fn choices_phrase(app: App) -> Text {
  var phrase = ""
  if app.at_least > 1 { phrase.add(" of size {app.at_least} or more") }
  if app.followed is some(collar) { phrase.add(" for {app.season.names[collar]}") }
  phrase
}

// A followed animal's own entries are listed at any size, so then this counts those that aren't.
fn log_heading(app: App, listed: Size) -> Text {
  counts = "{listed.with_commas()} of {app.braid.entries.size.with_noun("entry", "entries")}"
  collar = app.followed
    else return if app.at_least > 1 { "{counts}: those{choices_phrase(app)}" } else { counts }
  heading = "{counts}: those for {app.season.names[collar]}"
  hidden = app.braid.entries.count(entry => entry.involves(collar)) - listed
  if hidden == 0 { heading } else { "{heading}, less {hidden.with_commas()} hidden by size" }
}

fn jump(edit state: State, direction: Direction) {
  state.scroll = 0
  if state.app.jump(direction) { return }
  state.notice = if state.app.at_least > 1 {
    "There's nothing {direction}{choices_phrase(state.app)}."
  } else {
    "There's no {direction} parting or reunion{choices_phrase(state.app)}."
  }
}

fn date_and_hour(app: App, hour: Size) -> Text { app.format("%-d %b %Y %H:%M", hour) }

fn set_bookmark(edit state: State) {
  claim state.bookmark == state.app.hour()
  claim identical(state, State { ..old state, bookmark: state.bookmark, notice: state.notice })

  state.bookmark = state.app.hour()
  state.notice =
    "Bookmark set at {date_and_hour(state.app, state.app.hour())}. Move, and press c to compare."
}

// Opens the comparison of the bookmark's hour and the cursor's, or says why there's none.
fn compare(edit state: State) {
  claim identical(state, State { ..old state, dialog: state.dialog, notice: state.notice })

  bookmark = state.bookmark else {
    state.notice = "Set a bookmark with b first."
    return
  }

  (earlier, later) = (min(bookmark, state.app.hour()), max(bookmark, state.app.hour()))
  groups = state.app.braid.groups[..]
  match comparison.between(groups[earlier], groups[later]) {
    some(found) => state.dialog = :comparison(earlier, later, found)
    none => state.notice = "There's no herd at {date_and_hour(state.app, earlier)}."
  }
}

// No frame is drawn until every key that has been typed is handled, so this writes over the bottom
// row itself. The next frame then replaces the whole screen.
fn say_working(write: fn(Str)) {
  write("\x1b[999;1H\x1b[0;1mWorking…\x1b[0m\x1b[K")
  ui.repaint()
}

fn adjust(edit state: State, setting: Setting, turn: Turn, write: fn(Str)) {
  claim before App.adjust(_, _, _) { say_working called }

  say_working(write)
  state.app.adjust(setting, turn)
  (state.layout, state.scroll) = (none, 0)
  partings = state.app.braid.changes.count(change => change.kind is :parting)
  reunions = state.app.braid.changes.size - partings
  state.notice = "The season has {partings.with_noun("parting", "partings")} and {reunions.with_noun("reunion", "reunions")}."
}

// A notice takes the place of the keys until the next one is pressed.
fn status_line(edit state: State) {
  ui.intercept_keys(_ => {
    state.notice.clear()
    false
  })

  if not state.notice.is_empty() { return ui.label(state.notice, style: Style { bold: true }) }
  collar = state.app.followed else return ui.label(
    "←→ move  +- zoom  n p jump  e log  f follow  m map  Enter list  ? help  q quit",
    style: labels.muted,
  )
  ui.styled_text(
    [
      Run { text: "══ {state.app.season.names[collar]}: ", style: labels.thread },
      listing.whereabouts(state.app, collar),
      Run { text: "  n p jump along its thread  Esc let go  ? help  q quit", style: labels.muted },
    ],
    wraps: false,
  )
}

// The size comes early, so that it's never cut off. The number of collars makes room for it.
fn header(app: App, columns: Size) {
  var runs: List<Run> = [
    Run { text: app.format("%a %e %b %Y %H:%M", app.hour()), style: Style { bold: true } },
    Run { text: "  {app.timeline.zoom.title}" },
  ]

  collars = app.season.names.size.with_noun("collar", "collars")
  choices = "near {labels.distance(app.near)} · lasting {labels.duration(app.span)}"
  var rest = "  {collars} · {choices}"
  if app.at_least > 1 {
    runs.push(Run { text: "  size {app.at_least}+", style: Style { bold: true } })
    if tui.row_width(runs) + tui.display_width(rest) > columns { rest = "  {choices}" }
  }

  runs.push(Run { text: rest, style: labels.muted })
  ui.styled_text(runs, wraps: false)
}

fn braid_picture(edit state: State, rows: Size) {
  if state.layout?.rows != rows {
    state.layout = Layout { rows, lanes: Frozen.of(Lanes.new(state.app.braid.bands, rows)) }
  }

  lanes = state.layout?.lanes else panic("it was just worked out")
  if ui.is_pressed(:up) or ui.is_pressed(:char('k')) {
    state.scroll = picture.scroll_within(state.app, lanes, rows, state.scroll + 2)
  }

  if ui.is_pressed(:down) or ui.is_pressed(:char('j')) {
    state.scroll = picture.scroll_within(state.app, lanes, rows, state.scroll - 2)
  }

  ui.canvas((edit frame) => picture.draw(edit frame, state.app, lanes, state.scroll))
}

// Returns the title and the collars of the parting, reunion or turn-up at the cursor.
fn entry_listing(app: App) -> (Text, List<listing.Section>)? {
  index = try app.entry_index()
  entry = app.braid.entries[index]
  number = app.braid.entries[..index + 1].count(each => each.kind() == entry.kind())
  total = app.braid.entries.count(each => each.kind() == entry.kind())
  ("{entry.kind().title} {number} of {total}", listing.entry_sections(app, entry))
}

fn roll_listing(app: App) -> (Text, List<listing.Section>) {
  ("Who is where", listing.roll_sections(app))
}

fn details(app: App) {
  (title, sections) = entry_listing(app) else roll_listing(app)
  ui.panel(title, width: :fill, border_style: labels.muted, () => {
    ui.canvas((edit frame) => listing.draw(edit frame, app, sections))
  })
}

fn map_panel(edit state: State) {
  title: Text = if state.app.entry() is some(entry) {
    "X {labels.place(entry.place(state.app.season))}"
  } else {
    "Map"
  }

  ui.panel(title, width: :percent(32), border_style: labels.muted, () => {
    ui.canvas((edit frame) => small_map.draw(edit frame, state.app, state.reach))
  })

  if ui.is_pressed(:char('m')) {
    state.reach = if state.reach is :whole_land { :close_up } else { :whole_land }
  }
}

fn is_closed() -> Bool {
  ui.is_pressed(:escape) or ui.is_pressed(:enter) or ui.is_pressed(:char('q'))
}

fn everyone_rows(app: App, columns: Size) -> List<List<Run>> {
  var rows = List<List<Run>>()
  for (title, sections) in [entry_listing(app), roll_listing(app)].filter_map(found => found) {
    if not rows.is_empty() { rows.push([]) }
    rows.push([Run { text: title, style: Style { underline: true } }])
    for section in sections {
      rows.append(listing.paragraphs_of(app, section, columns).join([]))
    }
  }

  rows
}

// `rows_for` wraps the names to a number of columns.
fn scrolling_names(rows_for: fn(Size) -> List<List<Run>>) {
  ui.with_size((columns, _) => {
    // The scroll bar takes a column.
    rows = rows_for(max(columns - 1, 0))
    ui.scroll_list("names", rows.size, at => ui.styled_text(rows[at], wraps: false))
  })

  ui.label("↑↓ scroll  Esc close", style: labels.muted)
}

fn everyone_dialog(edit state: State) {
  title = state.app.format("Everyone on %-d %B at %H:%M", state.app.hour())
  ui.dialog("everyone", title, width: :percent(90), height: :percent(80), () => {
    scrolling_names(columns => everyone_rows(state.app, columns))
    if is_closed() { state.dialog = none }
  })
}

fn comparison_dialog(edit state: State, earlier: Size, later: Size, found: Comparison) {
  title = "The herd from {date_and_hour(state.app, earlier)} to {date_and_hour(state.app, later)}"
  ui.dialog("comparison", title, width: :percent(90), height: :percent(80), () => {
    scrolling_names(
      columns => listing.comparison_sections(found)
        .flat_map(section => listing.paragraphs_of(state.app, section, columns).join([]))
    )
    if ui.is_pressed(:escape) or ui.is_pressed(:char('c')) or ui.is_pressed(:char('q')) {
      state.dialog = none
    }
  })
}

fn follow_dialog(edit state: State) {
  ui.dialog("follow", "Follow an animal", height: :percent(70), () => {
    is_chosen = ui.text_input("name", edit state.query, placeholder: "Type a name")
    if ui.has_changed("query", state.query) { state.selected = 0 }

    found = state.app.search(state.query.trim())
    state.selected = ui.list("found", found.size, state.selected, takes_focus: false, item: at => {
      collar = found[at]
      ui.row(gap: 1, children: () => {
        ui.label(state.app.season.names[collar], width: :fill)
        ui.styled_text([listing.whereabouts(state.app, collar)], wraps: false)
      })
    })

    ui.label("↑↓ choose  Enter follow  Esc close", style: labels.muted)
    if ui.is_pressed(:escape) { state.dialog = none }
    if is_chosen and found.get(state.selected) is some(chosen) {
      (state.app.followed, state.dialog, state.scroll) = (chosen, none, 0)
    }
  })
}

fn log_dialog(edit state: State) {
  ui.dialog("log", "Log of the season", width: :percent(90), height: :percent(80), () => {
    kept = state.app.kept()
    ui.label(log_heading(state.app, kept.size), style: Style { bold: true })

    // If the chosen entry is hidden, the next one stands in for it, or else the last.
    row = kept.find_where(index => index >= state.place_in_log) else max(kept.size - 1, 0)
    ui.with_size((columns, _) => {
      // The scroll bar takes a column.
      chosen = ui.list("entries", kept.size, row, at => {
        runs = listing.log_row(state.app, state.app.braid.entries[kept[at]], max(columns - 1, 0))
        ui.styled_text(runs, wraps: false)
      })

      if chosen != row { state.place_in_log = kept[chosen] }
    })

    ui.label("↑↓ choose  Enter jump  s S size  Esc close", style: labels.muted)
    size_keys(edit state.app)
    if ui.is_pressed(:enter) {
      state.dialog = none
      if kept.get(row) is some(index) {
        state.app.jump_to(index)
        state.scroll = 0
      }
    }

    if ui.is_pressed(:escape) or ui.is_pressed(:char('e')) or ui.is_pressed(:char('q')) {
      state.dialog = none
    }
  })
}

// At 80 by 24, one more line would cover the top row.
const help = """
  ← →     Move through time. PgUp, PgDn, Home and End go further.
  + -     Zoom between the season and a day.
  n p     Jump to the next or previous parting, reunion or turn-up.
  e       Open the log of them all. Enter there jumps to one.
  s S     Step down or up the least size of the entries to show.
  b c     Set a bookmark, then list who left or joined the herd.
  f       Follow one animal. Esc lets it go.
  Enter   List every collar at this hour.
  m       Switch the map between the whole land and a close-up.
  t T     Shorten or lengthen the time that a split has to last.
  d D     Shorten or lengthen the distance that counts as near.
  ↑ ↓     Scroll a braid that's too tall for the screen.

  █▆ ━━   A group, with its letter and how many collars it has.
  ── ══   An animal that's alone, and the animal that you follow.
  ░░      Silent collars. Nobody knows where those animals are.
  ┄┄      A group whose collars are all silent.
  < > ×   A parting, a reunion, or both.
  *       A turn-up: heard again, away from its old companions.
  X @ •   On the map: where it happened, your animal, a lone one.
  """

fn help_dialog(edit state: State) {
  ui.dialog("help", "Keys and signs", width: :fixed(70), () => {
    ui.text(help)
    if is_closed() or ui.is_pressed(:char('?')) { state.dialog = none }
  })
}
