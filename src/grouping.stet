// Decides the groups, an hour at a time. They stay as they were, unless a separation or a meeting
// that begins in this hour lasts for the chosen time. Each hour has three stages, which only ever
// join sets of collars: partings.stet, meetings.stet and newly_heard.stet.
import ./chains { Cache }
import ./meetings
import ./newly_heard
import ./outlook { Hours }
import ./partings
import ./rules
import ./sightings { Sightings }
import ./step { Step, separations_are_shown }

// For each collar, a label that it shares with the rest of its group, or none if it's silent.
pub type Groups = List<Size?>

pub fn are_together(groups: [Size?], a: Size, b: Size) -> Bool {
  groups[a] is not none and groups[a] == groups[b]
}

pub fn all_collars(count: Size) -> List<Size> {
  claim result.size == count and every at, collar in result { collar == at }

  List.filled_by(count, collar => Size(collar))
}

// Returns the groups of the hour that follows `earlier`.
fn regroup(seen: Sightings, span: Hours, earlier: [Groups], edit cache: Cache) -> Groups {
  require earlier.size < seen.hours.size
  proved require every groups in earlier { groups.size == seen.collar_count }
  claim rules.is_silence_listed(seen, earlier.size, result)
  claim if earlier.last() is some(last) {
    rules.are_splits_lasting(seen, earlier.size, span, last, result)
  }

  claim if earlier.last() is some(last) {
    rules.are_separations_shown(seen, earlier.size, span, last, result)
  }

  claim rules.are_meetings_shown(seen, span, earlier, result)
  claim rules.are_stays_shown(seen, span, earlier, result)
  claim rules.are_reunions_real(seen, span, earlier, result)
  claim rules.are_kept_apart(seen, span, earlier, result)

  step = Step.new(seen, span, earlier)
  var sets = partings.decide(step)
  spec parted = sets
  meetings.join(step, edit sets, edit cache)
  spec met = sets
  newly_heard.place(step, edit sets)

  groups = List.filled_by(seen.collar_count, collar => if step.is_heard(collar) {
    sets.labels[collar]
  } else {
    none
  })

  // The later stages only join sets, so what each one made true still holds of the groups.
  proof partings.splits_are_lasting(step, parted, sets, groups)
  proof meetings.growth_keeps_meetings(step, met, sets)
  proof meetings.meetings_are_shown(step, sets, groups)
  proof meetings.stays_are_shown(step, sets, groups)
  proof separations_are_shown(step, met, sets, groups)
  proof meetings.links_make_real_reunions(step, met, sets, groups)
  groups
}

// Returns the groups at each hour.
pub fn by_hour(seen: Sightings, span: Hours) -> List<Groups> {
  claim result.size == seen.hours.size
  claim rules.follows_rules(seen, span, result)

  var hours = List<Groups>(), cache = Cache.new(seen.hours.size)
  for hour in 0..seen.hours.size {
    invariant hours.size == hour and rules.follows_rules(seen, span, hours)

    groups = regroup(seen, span, hours, edit cache)
    hours.push(groups)
  }

  hours
}
