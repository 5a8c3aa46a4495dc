// All that's worked out from a season, for one choice of distance and time.
import ./bands { Bands }
import ./changes { Change }
import ./grouping { Groups }
import ./outlook { Hours }
import ./sightings { Sightings }
import ./rules

pub type Braid {
  pub readonly groups: List<Groups>,   // By hour.
  pub readonly changes: List<Change>,  // In order of time.
  pub readonly bands: Bands,
}
  claim changes.are_all(@changes, @groups)

pub fn Braid.new(seen: Sightings, span: Hours) -> Braid {
  claim result.groups.size == seen.hours.size and rules.follows_rules(seen, span, result.groups)

  groups = grouping.by_hour(seen, span)
  Braid { changes: changes.all(groups), bands: Bands.new(groups, seen.collar_count), groups }
}
