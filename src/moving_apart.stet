// Whether two animals in different clusters have really moved apart, and haven't only lost a link
// in their chain. There are two tests, because they back up different evidence. Neither can stand
// in for the other without changing which partings are shown.
import ./outlook { Hours, relation_at }
import ./sightings { Sightings }
import ./tally { Tally }

// This is for witnesses whose word alone parts two collars that seem to meet again, so it asks for
// a lot. Their reports have to show them a whole link farther apart than they lately were, for the
// chosen time. It measures at every hour, so it relies on their straight lines too.
pub fn for_chosen_time(seen: Sightings, a: Size, b: Size, from: Size, span: Hours) -> Bool {
  var closest = F64.infinity()
  for hour in max(from - span, 0)..from {
    closest = min(closest, seen.links_between(a, b, hour) else continue)
  }

  var reports = Tally {}
  for hour in from..seen.hours.size {
    if relation_at(seen, a, b, hour) != :apart { break }
    if seen.links_between(a, b, hour) is some(links) and links > closest + 1.0 {
      reports.note_telling(seen, a, b, hour)
      if reports.has_lasted(span) { return true }
    } else {
      reports = Tally {}
    }
  }

  false
}

// This is for witnesses that the other two are shown keeping with, so the move needn't be held for
// the chosen time. They may be seldom heard and migrating, so it only measures at the reports
// around the hour before `from`, and the hour before `to`. They were near each other and no longer
// are, or they're a whole link farther apart.
pub fn between_reports(seen: Sightings, a: Size, b: Size, from: Size, to: Size) -> Bool {
  seen.reported_links(a, b, from - 1) is some(earlier)
    and seen.reported_links(a, b, to - 1) is some(later)
    and (earlier <= 1.0 < later or later > earlier + 1.0)
}
