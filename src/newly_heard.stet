// Places the collars that are heard for the first time, or again after silence. That's never a
// parting or a reunion.
import ./grouping { all_collars }
import ./outlook { lasts }
import ./partition { Partition, grew }
import ./step { Step, apartness_is_mutual }

// Whether a collar that's heard again can go with another's set. It has to meet the other within
// the chosen time, unless that whole set is between reports and may be near it already.
fn can_go_with(step: Step, sets: Partition, collar: Size, other: Size) -> Bool {
  :ends(meeting) = step.outlook(collar, other, :apart) else return false
  if meeting - step.hour <= step.span { return true }
  for member in 0..step.before.size {
    if sets.are_joined(member, other) and step.seen.is_telling(collar, member, step.hour) {
      return false
    }
  }

  true
}

// Whether any collar in a's set stays apart from one in b's.
fn do_any_stay_apart(step: Step, sets: Partition, a: Size, b: Size) -> Bool {
  require sets.labels.size == step.before.size, a < step.before.size, b < step.before.size
  claim result or step.can_be_one(sets, a, b)

  for x in 0..step.before.size {
    if not sets.are_joined(x, a) { continue }
    for y in 0..step.before.size {
      if sets.are_joined(y, b) and step.known_by(x, y, :apart) is not none { return true }
    }
  }

  prove every x in 0..step.before.size {
    every y in 0..step.before.size {
      if step.must_stay_apart(x, y) or step.must_stay_apart(y, x) {
        lasts(step.seen, x, y, :apart, step.hour, step.span)
      }
    }
  } by {
    apartness_is_mutual(step, x, y)
  }

  false
}

// A collar that's heard after silence goes with the animals that it's near, or soon will be, since
// its first report is often a wild one. Returns one of them, unless it has a group already.
fn company_for(step: Step, sets: Partition, collar: Size) -> Size? {
  require sets.labels.size == step.before.size, collar < step.before.size
  claim if result is some(other) {
    other < step.before.size and step.can_be_one(sets, collar, other)
  }

  claim every member in 0..step.before.size {
    if result is not none and sets.are_joined(collar, member) { step.before[member] is none }
  }

  if not step.is_heard(collar) or step.before[collar] is not none { return none }
  all = all_collars(step.before.size)
  if all.any(other => sets.are_joined(collar, other) and step.before[other] is not none) {
    return none
  }

  sizes = sets.sizes()
  var met = all.filter(
    other => not sets.are_joined(collar, other) and can_go_with(step, sets, collar, other)
  )
  loop {
    best = try met.max_by(other => {
      (step.is_reported_together(collar, other), step.is_near_now(collar, other), sizes[other])
    })

    // An animal may be about to go over between two sets that stay apart. That doesn't join them.
    if not do_any_stay_apart(step, sets, collar, best) { return best }
    met.retain(other => not sets.are_joined(other, best))
  }
}

// Each collar joins one group only, so it can't make two into one. Those that are near their
// company go first, so that an animal which is about to go over isn't taken by the group that it's
// going to.
pub fn place(step: Step, edit sets: Partition) {
  require sets.labels.size == step.before.size
  proved require step.joins_none_apart(sets)
  claim grew(old sets, sets)
  claim step.has_no_new_reunion(old sets, sets) and step.joins_none_apart(sets)

  var waiting = List<Size>()
  for collar in 0..step.before.size {
    other = company_for(step, sets, collar) else continue
    if step.is_near_now(collar, other) { sets.join(other, collar) } else { waiting.push(collar) }
  }

  for collar in waiting {
    if company_for(step, sets, collar) is some(other) { sets.join(other, collar) }
  }
}
