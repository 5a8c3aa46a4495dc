// What the screen shows, and what each key does while no dialog is open.
import extra/term_ui as ui
import extra/tui { Run, Style }
import ./app { App, Direction, Setting, Turn }
import ./axis
import ./comparison
import ./dialogs { Dialog }
import ./labels
import ./lanes { Lanes }
import ./listing
import ./picture
import ./small_map

// The lanes take a while to work out, so they're kept for as long as the height is the same.
pub data Layout { rows: Size, lanes: Frozen<Lanes> }

pub data State {
  app: App,
  dialog: Dialog? = none,
  layout: Layout? = none,
  scroll: Int = 0,
  reach: small_map.Reach = :whole_land,
  notice: Text = "",
  bookmark: Size? = none,  // An hour.
}

// This runs again after every key, so apart from the layout, it changes the state only in a
// handler. `write` sends text straight to the terminal.
pub fn show(edit state: State, write: fn(Str)) {
  ui.with_size(height: :fixed(1), (columns, _) => header(state.app, columns))
  ui.canvas(height: :fixed(1), (edit frame) => axis.draw_dates(edit frame, state.app))
  ui.canvas(height: :fixed(1), (edit frame) => axis.draw_marks(edit frame, state.app))
  ui.with_size((_, rows) => braid_picture(edit state, rows))
  ui.canvas(height: :fixed(1), (edit frame) => axis.draw_silent(edit frame, state.app))
  ui.row(height: :percent(34), () => {
    details(state.app)
    map_panel(edit state)
  })

  status_line(edit state)

  time_keys(edit state.app)
  dialogs.size_keys(edit state.app)
  if ui.is_pressed(:char('n')) { jump(edit state, :later) }
  if ui.is_pressed(:char('p')) { jump(edit state, :earlier) }
  if ui.is_pressed(:char('f')) { state.dialog = :follow(dialogs.Search {}) }
  if ui.is_pressed(:char('e')) { state.dialog = :log(state.app.place_in_log()) }
  if ui.is_pressed(:char('b')) { set_bookmark(edit state) }
  if ui.is_pressed(:char('c')) { compare(edit state) }
  if ui.is_pressed(:char('t')) { adjust(edit state, :span, :less, write) }
  if ui.is_pressed(:char('T')) { adjust(edit state, :span, :more, write) }
  if ui.is_pressed(:char('d')) { adjust(edit state, :near, :less, write) }
  if ui.is_pressed(:char('D')) { adjust(edit state, :near, :more, write) }
  if ui.is_pressed(:char('?')) { state.dialog = :help }
  if ui.is_pressed(:escape) { state.app.followed = none }
  if ui.is_pressed(:enter) { state.dialog = :everyone }
  if ui.is_pressed(:char('q')) { ui.quit() }

  show_dialog(edit state)
}

fn show_dialog(edit state: State) {
  edit dialog = state.dialog else return
  match dialogs.show(edit dialog, edit state.app) {
    :open => {}
    :closed => state.dialog = none
    :chosen => (state.dialog, state.scroll) = (none, 0)
  }
}

fn time_keys(edit app: App) {
  edit timeline = app.timeline
  if ui.is_pressed(:left) or ui.is_pressed(:char('h')) { timeline.move_by(-timeline.step()) }
  if ui.is_pressed(:right) or ui.is_pressed(:char('l')) { timeline.move_by(timeline.step()) }
  if ui.is_pressed(:page_up) { timeline.move_by(-timeline.width / 2) }
  if ui.is_pressed(:page_down) { timeline.move_by(timeline.width / 2) }
  if ui.is_pressed(:home) { timeline.center_on(0) }
  if ui.is_pressed(:end) { timeline.center_on(timeline.hour_count - 1) }
  if ui.is_pressed(:char('+')) or ui.is_pressed(:char('=')) { timeline.zoom_in() }
  if ui.is_pressed(:char('-')) { timeline.zoom_out() }
}

fn jump(edit state: State, direction: Direction) {
  state.scroll = 0
  if not state.app.jump(direction) { state.notice = no_jump_notice(state.app, direction) }
}

fn no_jump_notice(app: App, direction: Direction) -> Text {
  whose = app.followed.map(collar => " for {app.season.names[collar]}") else ""
  if app.at_least > 1 {
    "There's nothing {direction} of {labels.least_size(app.at_least)}{whose}."
  } else {
    "There's no {direction} parting or reunion{whose}."
  }
}

fn set_bookmark(edit state: State) {
  claim state.bookmark == state.app.hour()
  claim identical(state, State { ..old state, bookmark: state.bookmark, notice: state.notice })

  state.bookmark = state.app.hour()
  state.notice =
    "Bookmark set at {state.app.date_and_hour(state.app.hour())}. Move, and press c to compare."
}

// Opens the comparison of the bookmark's hour and the cursor's, or says why there's none.
fn compare(edit state: State) {
  claim identical(state, State { ..old state, dialog: state.dialog, notice: state.notice })

  bookmark = state.bookmark else {
    state.notice = "Set a bookmark with b first."
    return
  }

  (earlier, later) = (min(bookmark, state.app.hour()), max(bookmark, state.app.hour()))
  groups = state.app.braid.groups[..]
  match comparison.between(groups[earlier], groups[later]) {
    some(found) => state.dialog = :comparison(earlier, later, found)
    none => state.notice = "There's no herd at {state.app.date_and_hour(earlier)}."
  }
}

// No frame is drawn until every key that has been typed is handled, so this writes over the bottom
// row itself. The next frame then replaces the whole screen.
fn say_working(write: fn(Str)) {
  write("\x1b[999;1H\x1b[0;1mWorking…\x1b[0m\x1b[K")
  ui.repaint()
}

fn adjust(edit state: State, setting: Setting, turn: Turn, write: fn(Str)) {
  claim before App.adjust(_, _, _) { say_working called }

  say_working(write)
  state.app.adjust(setting, turn)
  (state.layout, state.scroll) = (none, 0)
  partings = state.app.braid.changes.count(change => change.kind is :parting)
  reunions = state.app.braid.changes.size - partings
  state.notice = "The season has {partings.with_noun("parting", "partings")} and {reunions.with_noun("reunion", "reunions")}."
}

// A notice takes the place of the keys until the next one is pressed.
fn status_line(edit state: State) {
  ui.intercept_keys(_ => {
    state.notice.clear()
    false
  })

  if not state.notice.is_empty() { return ui.label(state.notice, style: Style { bold: true }) }
  collar = state.app.followed else return ui.label(
    "←→ move  +- zoom  n p jump  e log  f follow  m map  Enter list  ? help  q quit",
    style: labels.muted,
  )
  ui.styled_text(
    [
      Run { text: "══ {state.app.season.names[collar]}: ", style: labels.thread },
      listing.whereabouts(state.app, collar),
      Run { text: "  n p jump along its thread  Esc let go  ? help  q quit", style: labels.muted },
    ],
    wraps: false,
  )
}

// The size comes early, so that it's never cut off. The number of collars makes room for it.
fn header(app: App, columns: Size) {
  var runs: List<Run> = [
    Run { text: app.format("%a %e %b %Y %H:%M", app.hour()), style: Style { bold: true } },
    Run { text: "  {app.timeline.zoom.title}" },
  ]

  collars = app.season.names.size.with_noun("collar", "collars")
  choices = "near {labels.distance(app.near)} · lasting {labels.duration(app.span)}"
  var rest = "  {collars} · {choices}"
  if app.at_least > 1 {
    runs.push(Run { text: "  size {app.at_least}+", style: Style { bold: true } })
    if tui.row_width(runs) + tui.display_width(rest) > columns { rest = "  {choices}" }
  }

  runs.push(Run { text: rest, style: labels.muted })
  ui.styled_text(runs, wraps: false)
}

fn braid_picture(edit state: State, rows: Size) {
  if state.layout?.rows != rows {
    state.layout = Layout { rows, lanes: Frozen.of(Lanes.new(state.app.braid.bands, rows)) }
  }

  lanes = state.layout?.lanes else panic("it was just worked out")
  if ui.is_pressed(:up) or ui.is_pressed(:char('k')) {
    state.scroll = picture.scroll_within(state.app, lanes, rows, state.scroll + 2)
  }

  if ui.is_pressed(:down) or ui.is_pressed(:char('j')) {
    state.scroll = picture.scroll_within(state.app, lanes, rows, state.scroll - 2)
  }

  ui.canvas((edit frame) => picture.draw(edit frame, state.app, lanes, state.scroll))
}

fn details(app: App) {
  (title, sections) = listing.of_entry(app) else listing.of_roll(app)
  ui.panel(title, width: :fill, border_style: labels.muted, () => {
    ui.canvas((edit frame) => listing.draw(edit frame, app, sections))
  })
}

fn map_panel(edit state: State) {
  title: Text = if state.app.entry() is some(entry) {
    "X {labels.place(entry.place(state.app.season))}"
  } else {
    "Map"
  }

  ui.panel(title, width: :percent(32), border_style: labels.muted, () => {
    ui.canvas((edit frame) => small_map.draw(edit frame, state.app, state.reach))
  })

  if ui.is_pressed(:char('m')) {
    state.reach = if state.reach is :whole_land { :close_up } else { :whole_land }
  }
}
