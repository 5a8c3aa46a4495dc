import ./collars { far, may }
import ./helpers { Script, app_in, whole_story_of }
import ./herds { app_of, late_follower, scattered, with_stray }
import ./screens { marks_after, screen_after }

fn App.follow(edit self, name: Str) { @followed = @season.names.find_where(known => known == name) }

test "an entry's size is how many turned up, or are outside its largest side" {
  sizes = [with_stray(), with_stray(5, 7), scattered()].map(
    herd => app_of(herd).braid.entries.map(entry => (entry.hour(), entry.size()))
  )
  expect sizes[0] == [(may(2, 0), 1), (may(3, 0), 1), (may(5, 0), 2), (may(8, 0), 2)]
  expect sizes[1] == [(may(5, 0), 3), (may(8, 0), 3)]
  expect sizes[2] == [(may(6, 0), 2), (may(6, 0), 3)]
}

test "the marks and the jumps keep to the chosen size, and the bands stay as they are" {
  (at_least, keys) = each((1, "S"), (2, ""))
  (app, usual) = (app_of(with_stray(), at_least), app_of(with_stray()))
  expect marks_after(usual, "") == "<><>" and marks_after(app, keys) == "<>"
  expect screen_after(app, keys).lines()[3..] == screen_after(usual, "").lines()[3..]

  first = screen_after(app, "{keys}n")
  expect first.contains("5 May 2026 00:00") and first.contains("Parting 2 of 2")
  expect screen_after(app, "{keys}Sn").contains("There's nothing later of size 3 or more.")
}

test "a hidden entry still has its panel at its hour" {
  var app = app_of(with_stray(), 2)
  app.timeline.center_on(may(2, 0))
  expect screen_after(app, "").contains("Parting 1 of 2") and marks_after(app, "") == "<>"
  expect screen_after(app, "n").contains("Parting 2 of 2")
}

test "size only hides a followed animal's entries if it was with the most" {
  (name, at_least, expected): (Str, EntrySize, List<Size>) =
    each(("Stray", 3, [0, 1]), ("Away1", 3, [2, 3]), ("Home1", 3, []), ("Home1", 1, [0, 1, 2, 3]))
  var app = app_of(with_stray(), at_least)
  app.follow(name)
  expect app.kept() == expected
}

test "size never hides a followed animal's turn-up, or a tie for the largest side" {
  var app = app_of(late_follower(far), 50)
  app.follow("Late")
  expect app.kept() == [1]

  var even = app_in(["aaaaaaaa", "aaaabbbb"])
  (even.at_least, even.followed) = (50, each(0, 1))
  expect even.kept() == [0]
}

test "s and S step through the sizes, from wherever --at-least starts" {
  (from, down, up) = each(
    (1, 1, 2),
    (2, 1, 3),
    (3, 2, 5),
    (4, 3, 5),
    (5, 3, 10),
    (10, 5, 20),
    (20, 10, 50),
    (50, 20, 50),
    (70, 50, 70),
  )
  var lower = app_of(scattered(), from), higher = copy lower
  lower.step_size(:less)
  higher.step_size(:more)
  expect (lower.at_least, higher.at_least) == (down, up)
}

test "a size above 1 is always on the screen, with the distance and the time" {
  var app = app_in(List.filled(100, Text("aa")), near: 1500, span: 336)
  expect not screen_after(app, "").contains("size")
  app.at_least = 50
  top = copy screen_after(app, each("", "?", "\r", "f", "f\r", "n")).lines()[0]
  expect top.contains("size 50+") and top.contains("near 1.5 km · lasting 14 days")
}

// This goes by the sides' sizes, and not by their order.
fn is_wanted(entry: Entry, at_least: Int, followed: Size?) -> Bool {
  match entry {
    :turn_up(found) => {
      if followed is some(own) { found.collars.has(own) } else { found.collars.size >= at_least }
    }

    :change(change) => {
      sizes = change.sides.map(side => side.size)
      is_large = sizes.sum() - (sizes.max() else 0) >= at_least
      collar = followed else return is_large
      own = change.sides.first_where(side => side.has(collar)) else return false
      is_large or sizes.count(size => size >= own.size) > 1
    }
  }
}

test "the jumps have every entry that the choices keep, once, and no other" (
  script: Script,
  size: u8,
  collar: u8?,
) {
  var app = app_in(whole_story_of(script))
  (app.at_least, app.followed) = (1 + size % 4, collar.map(number => Size(number % 6)))
  all = copy app.braid.entries
  wanted = List
    .filled_by(all.size, index => Size(index))
    .filter(index => is_wanted(all[index], app.at_least, app.followed))
  expect app.kept() == wanted

  var visited = List<Size>()
  app.timeline.center_on(0)
  while app.jump(:later) {
    visited.push(app.entry_index() else panic("it jumped to nothing"))
  }

  expect visited == wanted
}
