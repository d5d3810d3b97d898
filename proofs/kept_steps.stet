// Why a serial names just one step, and is never used again once that's dropped.

part of kept_steps

spec fn are_in_order(branches: [Branch]) -> Bool {
  every later, branch in branches {
    every at in 0..later {
      branches[at].start < branch.start and branches[at].rewound < branch.rewound
    }
  }
}

spec fn serial_in(branches: [Branch], step: Int) -> Int {
  last = branches.last() else return step
  if last.start <= step {
    step + last.rewound
  } else {
    serial_in(branches[..branches.size - 1], step)
  }
}

spec fn step_in(branches: [Branch], serial: Int) -> Int {
  last = branches.last() else return serial
  if last.start + last.rewound <= serial {
    serial - last.rewound
  } else {
    step_in(branches[..branches.size - 1], serial)
  }
}

spec fn has_serial(branches: [Branch], first: Int, serial: Int) -> Bool {
  first <= step_in(branches, serial) and serial_in(branches, step_in(branches, serial)) == serial
}

spec fn rewound_by(branches: [Branch], count: Int) -> Int {
  branches.get(count - 1)?.rewound else 0
}

// Just the first `count` branches have started by `step`.
spec fn splits(branches: [Branch], count: Int, step: Int) -> Bool {
  0 <= count <= branches.size
    and every at, branch in branches { (branch.start <= step) == (at < count) }
}

spec fn started_by(branches: [Branch], step: Int) -> Int {
  claim if are_in_order(branches) { splits(branches, result, step) }

  last = branches.last() else return 0
  if last.start <= step { branches.size } else { started_by(branches[..branches.size - 1], step) }
}

proof fn branch_has_step(branches: [Branch], count: Int, step: Int) {
  require splits(branches, count, step)
  decreases branches.size
  claim serial_in(branches, step) == step + rewound_by(branches, count)

  if count < branches.size { branch_has_step(branches[..branches.size - 1], count, step) }
}

proof fn serial_leads_back(branches: [Branch], step: Int) {
  require are_in_order(branches)
  claim step_in(branches, serial_in(branches, step)) == step and serial_in(branches, step) >= step
}

internal proof fn serial_names_its_step(kept: KeptSteps, step: Int) {
  claim kept.step_at(kept.serial_at(step)) == step and kept.serial_at(step) >= step
}

proof fn rewind_retires_serials(earlier: KeptSteps, later: KeptSteps, last: Int, count: Int) {
  spec left = later.branches.size - 1

  require earlier.ends_by(last + count),
    later.ends_by(last),
    later.first == earlier.first,
    count > 0
  require splits(earlier.branches, left, last)
  require every at in 0..left { later.branches[at] == earlier.branches[at] }
  require later.branches[left].start == last + 1
  require later.branches[left].rewound
    == rewound_by(earlier.branches, earlier.branches.size) + count

  claim later.has_serials_of(earlier, earlier.first, last, last + count)

  prove every step: Int {
    before = if step <= last { step } else { step + count }
    later.serial_at(step) == earlier.serial_at(before)
      and earlier.step_at(later.serial_at(step)) == before
  } by {
    if step <= last {
      branch_has_step(later.branches, started_by(earlier.branches, step), step)
      serial_leads_back(earlier.branches, step)
    }
  }
}

proof fn early_branches_can_go(branches: [Branch], count: Int, first: Int) {
  require are_in_order(branches), 0 <= count <= branches.size
  require count == 0 or (count < branches.size and branches[count].start <= first)

  claim are_in_order(branches[count..])
  claim every step: Int {
    step < first or serial_in(branches[count..], step) == serial_in(branches, step)
  }

  claim every serial: Int {
    if has_serial(branches[count..], first, serial) { has_serial(branches, first, serial) }
  }
}
