// The entries of the season's log, which the marks and the jumps go by too: its partings, reunions
// and turn-ups.
import ./changes { Change }
import ./geo { Point }
import ./season { Season }
import ./turn_ups { TurnUp }

pub type Entry = change(Change) | turn_up(TurnUp)

pub table Kind | title: Str {
  parting      | "Parting"
  reunion      | "Reunion"
  turn_up      | "Turned up"
}

pub fn Entry.kind(self) -> Kind {
  :change(change) = self else return :turn_up
  match change.kind {
    :parting => :parting
    :reunion => :reunion
  }
}

pub fn Entry.hour(self) -> Size {
  match self {
    :change(change) => change.hour
    :turn_up(turn_up) => turn_up.hour
  }
}

// A turn-up is at the first of its collars by name.
pub fn Entry.place(self, season: Season) -> Point {
  match self {
    :change(change) => change.place(season)
    :turn_up(turn_up) => season.points_of(turn_up.collars, turn_up.hour)[0]
  }
}

// Returns each side's collars, the largest first, or one list of those who turned up.
pub fn Entry.parties(self) -> List<List<Size>> {
  match self {
    :change(change) => change.sides
    :turn_up(turn_up) => [turn_up.collars]
  }
}

// Returns those who left the largest side, joined it or turned up.
pub fn Entry.movers(self) -> List<Size> {
  match self {
    :change(change) => change.movers()
    :turn_up(turn_up) => turn_up.collars
  }
}

// Returns the hour at which the movers have a band that's apart from the rest.
pub fn Entry.hour_apart(self) -> Size {
  match self {
    :change(change) => change.hour_apart()
    :turn_up(turn_up) => turn_up.hour
  }
}

pub fn Entry.involves(self, collar: Size) -> Bool {
  match self {
    :change(change) => change.involves(collar)
    :turn_up(turn_up) => turn_up.collars.has(collar)
  }
}

// Returns how many collars turned up, or are outside the largest side.
pub fn Entry.size(self) -> Int {
  match self {
    :change(change) => change.sides[1..].sum(side => side.size)
    :turn_up(turn_up) => turn_up.collars.size
  }
}

// The collar's side is larger than every other. A turn-up has no sides.
fn Entry.is_with_most(self, collar: Size) -> Bool {
  self is :change(change)
    and change.sides[0].has(collar)
    and change.sides[0].size > change.sides[1].size
}

// The first side is taken to be the largest, and the second the next.
pub spec fn Entry.is_wanted(self, at_least: Int, followed: Size?) -> Bool {
  match self {
    :turn_up(turn_up) => {
      if followed is some(own) {
        turn_up.collars.has(own)
      } else {
        turn_up.collars.size >= at_least
      }
    }

    :change(change) => {
      sides = change.sides
      if sides.size == 0 { return false }
      is_large = sides.sum(side => side.size) - sides[0].size >= at_least
      own = followed else return is_large
      is_with_most = sides.size > 1 and sides[0].has(own) and sides[0].size > sides[1].size
      (any side in sides { side.has(own) }) and (is_large or not is_with_most)
    }
  }
}

// Says whether the log, the marks and the jumps have this entry. Size never hides a followed
// animal's own leaving or arriving.
pub fn Entry.is_kept(self, at_least: Int, followed: Size?) -> Bool {
  claim result == @is_wanted(at_least, followed)

  collar = followed else return @size() >= at_least
  @involves(collar) and (@size() >= at_least or not @is_with_most(collar))
}

pub spec fn are_in_order(all: [Entry]) -> Bool {
  every later in 0..all.size {
    every earlier in 0..later { all[earlier].hour() <= all[later].hour() }
  }
}

// The sort is stable, so each list keeps its order, and an hour's turn-ups come last.
pub fn in_order(found: [Change], turned_up: [TurnUp]) -> List<Entry> {
  claim are_in_order(result)
  claim is_permutation(
    result,
    found.map(change => Entry.change(change)) + turned_up.map(each => Entry.turn_up(each)),
  )

  var all = found.map(change => Entry.change(change)) + turned_up.map(each => Entry.turn_up(each))
  all.sort_by_int(entry => entry.hour())
  all
}
