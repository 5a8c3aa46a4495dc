// All that's worked out from a season, for one choice of distance and time.
import ./bands { Bands }
import ./changes { Change }
import ./events { Event }
import ./grouping { Groups }
import ./outlook { Hours }
import ./sightings { Sightings }
import ./rules
import ./turn_ups

pub type Braid {
  pub readonly groups: List<Groups>,   // By hour.
  pub readonly changes: List<Change>,  // In order of time.
  pub readonly events: List<Event>,    // Those and the turn-ups.
  pub readonly bands: Bands,
}
  claim changes.are_all(@changes, @groups)
  claim events.are_in_order(@events)

pub fn Braid.new(seen: Sightings, span: Hours) -> Braid {
  claim result.groups.size == seen.hours.size and rules.follows_rules(seen, span, result.groups)
  claim result.events
    == events.in_order(result.changes, turn_ups.all(result.groups, seen.collar_count))

  groups = grouping.by_hour(seen, span)
  found = changes.all(groups)
  Braid {
    events: events.in_order(found, turn_ups.all(groups, seen.collar_count)),
    changes: found,
    bands: Bands.new(groups, seen.collar_count),
    groups,
  }
}
