// The entries of the season's log: its partings, reunions and turn-ups.
import ./changes { Change }
import ./turn_ups { TurnUp }

pub type Event = change(Change) | turn_up(TurnUp)

pub table Kind | title: Str {
  parting      | "Parting"
  reunion      | "Reunion"
  turn_up      | "Turned up"
}

pub fn Event.kind(self) -> Kind {
  :change(change) = self else return :turn_up
  match change.kind {
    :parting => :parting
    :reunion => :reunion
  }
}

pub fn Event.hour(self) -> Size {
  match self {
    :change(change) => change.hour
    :turn_up(turn_up) => turn_up.hour
  }
}

// Returns each side's collars, the largest first, or one list of those who turned up.
pub fn Event.parties(self) -> List<List<Size>> {
  match self {
    :change(change) => change.sides
    :turn_up(turn_up) => [turn_up.collars]
  }
}

// Returns those who left the largest side, joined it or turned up.
pub fn Event.movers(self) -> List<Size> {
  match self {
    :change(change) => change.movers()
    :turn_up(turn_up) => turn_up.collars
  }
}

// Returns the hour at which the movers have a band that's apart from the rest.
pub fn Event.hour_apart(self) -> Size {
  match self {
    :change(change) => change.hour_apart()
    :turn_up(turn_up) => turn_up.hour
  }
}

pub fn Event.involves(self, collar: Size) -> Bool {
  match self {
    :change(change) => change.involves(collar)
    :turn_up(turn_up) => turn_up.collars.has(collar)
  }
}

// Returns how many collars turned up, or are outside the largest side.
pub fn Event.size(self) -> Int {
  match self {
    :change(change) => change.sides[1..].sum(side => side.size)
    :turn_up(turn_up) => turn_up.collars.size
  }
}

// The collar's side is larger than every other. A turn-up has no sides.
fn Event.is_with_most(self, collar: Size) -> Bool {
  self is :change(change)
    and change.sides[0].has(collar)
    and change.sides[0].size > change.sides[1].size
}

// Says whether the log, the marks and the jumps have this event. Size never hides a followed
// animal's own leaving or arriving.
pub fn Event.is_kept(self, at_least: Int, followed: Size?) -> Bool {
  collar = followed else return @size() >= at_least
  @involves(collar) and (@size() >= at_least or not @is_with_most(collar))
}

// The sort is stable, so each list keeps its order, and an hour's turn-ups come last.
pub fn in_order(found: [Change], turned_up: [TurnUp]) -> List<Event> {
  var all = found.map(change => Event.change(change)) + turned_up.map(each => Event.turn_up(each))
  all.sort_by_int(event => event.hour())
  all
}
