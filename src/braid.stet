// All that's worked out from a season, for one choice of distance and time.
import ./bands { Bands }
import ./changes { Change }
import ./entries { Entry }
import ./grouping { Groups }
import ./outlook { Hours }
import ./sightings { Sightings }
import ./rules
import ./turn_ups

pub type Braid {
  pub readonly groups: List<Groups>,   // By hour.
  pub readonly changes: List<Change>,  // In order of time.
  pub readonly entries: List<Entry>,   // Those and the turn-ups.
  pub readonly bands: Bands,
}
  claim changes.are_all(@changes, @groups)
  claim entries.are_in_order(@entries)

pub fn Braid.new(seen: Sightings, span: Hours) -> Braid {
  claim result.groups.size == seen.hours.size and rules.follows_rules(seen, span, result.groups)
  claim result.entries
    == entries.in_order(result.changes, turn_ups.all(result.groups, seen.collar_count))

  groups = grouping.by_hour(seen, span)
  found = changes.all(groups)
  Braid {
    entries: entries.in_order(found, turn_ups.all(groups, seen.collar_count)),
    changes: found,
    bands: Bands.new(groups, seen.collar_count),
    groups,
  }
}
