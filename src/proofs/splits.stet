// What it means for two sets to hold a pair that shows their split.
part of splits

pub spec fn has_witnesses(step: Step, sets: Partition, a: Size, b: Size) -> Bool {
  any x in 0..step.before.size {
    any y in 0..step.before.size {
      sets.are_joined(x, a)
        and sets.are_joined(y, b)
        and are_together(step.before, x, y)
        and rules.shows_split(step.seen, x, y, a, b, step.hour, step.span)
    }
  }
}

// Neither a and b, nor any better heard pair in their sets, clearly shows them parting.
pub spec fn has_no_clear_split(step: Step, sets: Partition, a: Size, b: Size) -> Bool {
  every x in 0..step.before.size {
    every y in 0..step.before.size { not is_clear_witness(step, sets, x, y, a, b) }
  }
}

spec fn is_clear_witness(step: Step, sets: Partition, x: Size, y: Size, a: Size, b: Size) -> Bool {
  sets.are_joined(x, a)
    and sets.are_joined(y, b)
    and are_together(step.before, x, y)
    and lasts(step.seen, x, y, :apart, step.hour, step.span)
    and ((x == a and y == b)
      or (step.is_better_heard(x, y, a, b)
        and rules.clearly_part(step.seen, x, y, step.hour, step.span)))
}
