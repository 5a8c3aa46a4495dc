// Decides one hour's reunions. Two sets are joined when two of their collars meet for the chosen
// time, unless other reports object, or only a brief chain links them.
part proofs/meetings

import ./chains { Cache, Findings, Outset, Sides }
import ./crossings
import ./grouping { Groups, all_collars }
import ./objections {
  Meeting, Objectors, has_no_clear_objection, has_objectors, is_held_up, is_opposed, is_unopposed,
  lists_ahead,
}
import ./outlook { has_lasted, is_seen, reports_away }
import ./partition { Partition, grew }
import ./rules
import ./stays { Stay, reports_twice_beside }
import ./step { Step, apartness_is_mutual }

// What one pass over an hour's meetings has found. `objectors` is there for speed, since a pair
// that objects to one meeting is likely to object to thousands more.
data Pass { chains: Findings = Findings {}, objectors: List<Objectors> = [] }

fn outset(step: Step) -> Outset {
  Outset { seen: step.seen, before: step.before, hour: step.hour, span: step.span }
}

// Returns the collar's set, less any that were just silent, since placing those is no reunion.
fn side_of(step: Step, sets: Partition, collar: Size) -> List<Size> {
  require sets.labels.size == step.before.size, collar < step.before.size
  claim is_side(step, sets, collar, result)

  all_collars(step.before.size)
    .filter(other => sets.are_joined(other, collar) and step.before[other] is not none)
}

// A pair that holds up every meeting of these two sets has been found already.
inline fn has_bystanders(
  step: Step,
  sets: Partition,
  a: Size,
  b: Size,
  findings: Findings,
) -> Bool {
  require sets.labels.size == step.before.size, a < step.before.size, b < step.before.size
  proved require outset(step).has_found(findings)
  claim if result { may_be_briefly_linked(step, sets, a, b) }

  findings.bystanders.any(((x, y)) => sets.are_joined(x, a) and sets.are_joined(y, b))
}

fn waits_for_chain(
  step: Step,
  sets: Partition,
  sides: Sides,
  meeting: Meeting,
  edit findings: Findings,
  edit cache: Cache,
) -> Bool {
  require sets.labels.size == step.before.size, max(meeting.guest, meeting.host) < step.before.size
  proved require outset(step).has_found(findings),
    outset(step).agrees_with(cache),
    is_side(step, sets, meeting.guest, sides.guests),
    is_side(step, sets, meeting.host, sides.hosts)
  claim outset(step).has_found(findings) and outset(step).agrees_with(cache)
  claim if result {
    may_be_briefly_linked(step, sets, meeting.guest, meeting.host)
  }

  outset(step).must_wait(sides, meeting.guest, meeting.host, edit findings, edit cache)
}

// A meeting waits while a pair in its two sets objects, or only brief chains link them.
fn must_wait(
  step: Step,
  ahead: Set<Size>,
  sets: Partition,
  meeting: Meeting,
  edit pass: Pass,
  edit cache: Cache,
) -> Bool {
  require sets.labels.size == step.before.size, max(meeting.guest, meeting.host) < step.before.size
  require meeting.to < step.seen.hours.size
  proved require lists_ahead(step, ahead)
  proved require outset(step).has_found(pass.chains), outset(step).agrees_with(cache)
  claim outset(step).has_found(pass.chains) and outset(step).agrees_with(cache)
  claim if result {
    is_opposed(step, sets, meeting)
      or may_be_briefly_linked(step, sets, meeting.guest, meeting.host)
  } else {
    is_unopposed(step, sets, meeting.guest, meeting.host)
  }

  // The quickest reasons are tried first. Chains are the slowest to judge, unless these sides have
  // been already. Judging them can find bystanders, so another order could change a later meeting.
  if objections.has_one_among(step, ahead, sets, meeting, pass.objectors) { return true }

  sides = Sides {
    guests: side_of(step, sets, meeting.guest),
    hosts: side_of(step, sets, meeting.host),
  }

  if pass.chains.pairs.has(sides)
      and waits_for_chain(step, sets, sides, meeting, edit pass.chains, edit cache) {
    return true
  }

  found = objections.find(step, ahead, sets, meeting)
    else return waits_for_chain(step, sets, sides, meeting, edit pass.chains, edit cache)
  pass.objectors.push(found)
  true
}

// Every reunion is made here.
fn unite(step: Step, edit sets: Partition, collar: Size, other: Size) {
  require sets.labels.size == step.before.size, collar < step.before.size, other < step.before.size
  proved require is_linked(step, sets),
    rules.have_met(step.seen, step.span, step.earlier, collar, other),
    step.keeps_separations(sets)
  proved require seem_to_meet(step, collar, other), is_unopposed(step, sets, collar, other)
  proved require step.joins_none_apart(sets)
  claim grew(old sets, sets) and sets.are_joined(collar, other)
  claim is_linked(step, sets) and step.keeps_separations(sets) and step.joins_none_apart(sets)

  proof meeting_is_no_separation(step, sets, collar, other)
  proof meeting_joins_none_apart(step, sets, collar, other)
  sets.join(other, collar)
  proof merger_stays_linked(step, old sets, sets, other, collar)
}

fn join_lasting_meetings(step: Step, ahead: Set<Size>, edit sets: Partition, edit cache: Cache) {
  require sets.labels.size == step.before.size
  proved require lists_ahead(step, ahead), outset(step).agrees_with(cache)
  proved require is_linked(step, sets), step.keeps_separations(sets), step.joins_none_apart(sets)
  claim grew(old sets, sets)
  claim is_linked(step, sets) and step.keeps_separations(sets) and step.joins_none_apart(sets)
  claim outset(step).agrees_with(cache)
  claim every a in 0..step.before.size {
    every b in 0..a { unites(step, sets, a, b) }
  }

  var pass = Pass {}
  for a in 0..step.before.size {
    for b in 0..a {
      invariant grew(old sets, sets) and every x in 0..a {
        every y in 0..x { unites(step, sets, x, y) }
      }

      invariant every y in 0..b { unites(step, sets, a, y) }
      invariant outset(step).has_found(pass.chains) and outset(step).agrees_with(cache)

      if not sets.are_joined(a, b)
          and step.is_near_now(a, b)
          and not has_bystanders(step, sets, a, b, pass.chains)
          and step.known_by(a, b, :together) is some(known)
          and not step.has_lost_witness(a, b)
          and not step.has_lost_witness(b, a) {
        meeting = Meeting { guest: a, host: b, from: step.hour, to: known }
        if not must_wait(step, ahead, sets, meeting, edit pass, edit cache) {
          unite(step, edit sets, a, b)
        }
      }
    }
  }
}

// A collar's stay says nothing of its companions, so it can't bring one that reports from
// elsewhere.
inline fn is_absentee(
  step: Step,
  sets: Partition,
  x: Size,
  collar: Size,
  host: Size,
  from: Size,
  to: Size,
) -> Bool {
  x != collar
    and sets.are_joined(x, collar)
    and step.is_heard(x)
    and outlook.is_reported_away(step.seen, x, host, from, to)
}

fn find_absentee(
  step: Step,
  sets: Partition,
  collar: Size,
  host: Size,
  from: Size,
  to: Size,
) -> Size? {
  require sets.labels.size == step.before.size, collar < step.before.size, host < step.before.size
  require to < step.seen.hours.size
  claim if result is not none { has_absentee(step, sets, collar, host, from, to) }

  for x in 0..step.before.size {
    if is_absentee(step, sets, x, collar, host, from, to) { return x }
  }

  none
}

// Returns a stay that no companion misses. `suspect` only saves time. A companion that has missed
// one stay is likely to miss thousands more, and if it does so before the earliest hour that they
// could end, they needn't be followed at all.
inline fn unopposed_stay(
  step: Step,
  sets: Partition,
  collar: Size,
  host: Size,
  edit suspect: Size?,
) -> Stay? {
  end = try stays.earliest_end(step.seen, collar, host, step.hour, step.span)
  if suspect is some(x) and is_absentee(step, sets, x, collar, host, step.hour, end) { return none }

  stay = try step.stay(collar, host)
  if suspect is some(x) and is_absentee(step, sets, x, collar, host, stay.from, stay.to) {
    return none
  }

  absentee = find_absentee(step, sets, collar, host, stay.from, stay.to) else return stay
  suspect = find_absentee(step, sets, collar, host, step.hour, end) else absentee
  none
}

// This comes after the meetings that are seen at every hour, since a stay can fit two groups.
fn join_stays(step: Step, ahead: Set<Size>, edit sets: Partition, edit cache: Cache) {
  require sets.labels.size == step.before.size
  proved require lists_ahead(step, ahead), outset(step).agrees_with(cache)
  proved require is_linked(step, sets), step.keeps_separations(sets), step.joins_none_apart(sets)
  claim grew(old sets, sets)
  claim is_linked(step, sets) and step.keeps_separations(sets) and step.joins_none_apart(sets)
  claim every collar in 0..step.before.size {
    every host in 0..step.before.size { shows_stay(step, sets, collar, host) }
  }

  // A stay is judged afresh, so no bystanders are carried over from the meetings before it.
  var pass = Pass {}, suspect: Size? = none
  for collar in 0..step.before.size {
    // A collar that's heard every hour has no straight line to be left behind on.
    if step.gap(collar) == 1 { continue }
    next = step.seen.gaps[step.hour][collar].next_report(step.hour)
    for host in 0..step.before.size {
      invariant grew(old sets, sets) and every x in 0..collar {
        every y in 0..step.before.size { shows_stay(step, sets, x, y) }
      }

      invariant every y in 0..host { shows_stay(step, sets, collar, y) }
      invariant outset(step).has_found(pass.chains) and outset(step).agrees_with(cache)

      if not sets.are_joined(collar, host)
          and stays.has_report_beside(step.seen, collar, host, next)
          and not has_bystanders(step, sets, collar, host, pass.chains)
          and unopposed_stay(step, sets, collar, host, edit suspect) is some(stay) {
        meeting = Meeting { guest: collar, host, from: stay.from, to: stay.to }
        if not must_wait(step, ahead, sets, meeting, edit pass, edit cache) {
          unite(step, edit sets, collar, host)
        }
      }
    }
  }
}

// Takes the sets that are left of the groups, once they've parted.
pub fn join(step: Step, edit sets: Partition, edit cache: Cache) {
  require sets.labels.size == step.before.size
  proved require step.has_only_companions(sets), step.keeps_separations(sets)
  claim grew(old sets, sets)
  claim is_linked(step, sets) and step.keeps_separations(sets) and step.joins_none_apart(sets)
  claim every a in 0..step.before.size {
    every b in 0..a { unites(step, sets, a, b) }
  }

  claim every collar in 0..step.before.size {
    every host in 0..step.before.size { shows_stay(step, sets, collar, host) }
  }

  ahead = crossings.gone_ahead(step.seen, step.earlier, step.span)
  proof companions_need_not_part(step, sets)
  outset(step).begin_hour(edit cache)
  join_lasting_meetings(step, ahead, edit sets, edit cache)
  spec united = sets
  join_stays(step, ahead, edit sets, edit cache)

  // Joining more sets can't undo a meeting, or take away the reason why one waits.
  proof growth_keeps_meetings(step, united, sets)
}
