// Says which steps of a history are still kept, so that its store can tell which versions to
// accept. A store that has no history never uses this.
//
// A step's number is used again after a rewind, so a version names its step by a serial, which
// never is. That's the step's number, plus how many steps had been rewound when it was recorded.

import ./slots { Node }

part proofs/kept_steps

// The steps from `start` up to the next branch were recorded after `rewound` others were dropped.
data Branch { start: Size, rewound: Size }

internal type KeptSteps {
  internal readonly first: Size = 0,
  // At most one starts at each step, however many rewinds there have been.
  branches: List<Branch> = [],
  // The roots that the last compaction gave to the steps from `first_moved` on.
  moved: List<Node> = [],
  first_moved: Size = 0,
}
  claim are_in_order(@branches)

internal fn KeptSteps.new() -> KeptSteps {
  claim result.is_new()

  KeptSteps {}
}

internal fn KeptSteps.serial_of(self, step: Size) -> Size {
  claim result == @serial_at(step)

  count = @branches.partition_point(branch => branch.start <= step)
  step + (@branches.get(count - 1)?.rewound else 0)
}

// Returns the kept step that has this serial.
fn KeptSteps.step_of(self, serial: Int) -> Size? {
  claim if result is some(step) {
    @has(serial) and step == @step_at(serial)
  } else {
    not @has(serial)
  }

  count = @branches.partition_point(branch => branch.start + branch.rewound <= serial)
  step = serial - (@branches.get(count - 1)?.rewound else 0)
  if step >= @first and @serial_of(step) == serial { step } else { none }
}

// Returns where a version's root is now, if its step is kept. It was at `root` when it was taken.
internal fn KeptSteps.root_of(self, serial: Int, root: Node) -> Node? {
  claim result == if @has(serial) { some(@moved_root(@step_at(serial)) else root) } else { none }

  @moved.get((try @step_of(serial)) - @first_moved) else root
}

internal fn KeptSteps.forget_before(edit self, step: Size) {
  claim every last: Int {
    if (old self).ends_by(last) and old @first <= step <= last {
      @is_cut_of(old self, step, last, last)
    }
  }

  @first = step
}

// Drops the `count` steps that come after `step`.
internal fn KeptSteps.rewind_to(edit self, step: Size, count: Size) {
  require count > 0

  spec is_fair = (old self).ends_by(step + count) and old @first <= step
  claim if is_fair { @is_cut_of(old self, @first, step, step + count) }

  rewound = (@branches.last()?.rewound else 0) + count
  while @branches.last() is some(branch) and branch.start > step { @branches.pop() }

  @branches.push(Branch { start: step + 1, rewound })
  @moved.truncate(step + 1 - @first_moved)
  proof if is_fair { rewind_retires_serials(old self, self, step, count) }
}

// Notes the roots that a compaction has given to the kept steps, and frees the branches that only
// forgotten ones were on.
internal fn KeptSteps.move_to(edit self, take roots: List<Node>) {
  claim if (old self).ends_by(old @first + (old roots).size - 1) { @is_moved(old self, old roots) }

  forgotten = max(@branches.partition_point(branch => branch.start <= @first) - 1, 0)
  proof early_branches_can_go(@branches, forgotten, @first)
  @branches.remove_range(0, forgotten)
  @branches.shrink_to_fit()
  (@moved, @first_moved) = (roots, @first)
}

// The claims are written in terms of these.

internal spec fn KeptSteps.is_new(self) -> Bool {
  @first == 0 and @branches.size == @moved.size == @first_moved == 0
}

// This says nothing of any step after `last`, apart from the serials that they'll get.
internal spec fn KeptSteps.ends_by(self, last: Int) -> Bool {
  @first_moved <= @first <= last
    and @first_moved + @moved.size <= last + 1
    and every branch in @branches { branch.start <= last + 1 }
}

internal spec fn KeptSteps.serial_at(self, step: Int) -> Int { serial_in(@branches, step) }

internal spec fn KeptSteps.step_at(self, serial: Int) -> Int { step_in(@branches, serial) }

// The serial is that of a step that's kept, or is still to come.
internal spec fn KeptSteps.has(self, serial: Int) -> Bool { has_serial(@branches, @first, serial) }

internal spec fn KeptSteps.moved_root(self, step: Int) -> Node? { @moved.get(step - @first_moved) }

// Of the steps that `earlier` had, up to `end`, just those from `first` to `last` are left.
internal spec fn KeptSteps.has_serials_of(
  self,
  earlier: KeptSteps,
  first: Int,
  last: Int,
  end: Int,
) -> Bool {
  @first == first
    and @ends_by(last)
    and (every step in first..=last { @serial_at(step) == earlier.serial_at(step) })
    and every serial: Int {
      if @has(serial) {
        earlier.has(serial)
          and first <= earlier.step_at(serial)
          and not (last < earlier.step_at(serial) <= end)
      }
    }
}

internal spec fn KeptSteps.is_cut_of(
  self,
  earlier: KeptSteps,
  first: Int,
  last: Int,
  end: Int,
) -> Bool {
  @has_serials_of(earlier, first, last, end)
    and every step in first..=last { @moved_root(step) == earlier.moved_root(step) }
}

internal spec fn KeptSteps.is_moved(self, earlier: KeptSteps, roots: [Node]) -> Bool {
  last = earlier.first + roots.size - 1
  @has_serials_of(earlier, earlier.first, last, last) and @moved == roots and @first_moved == @first
}
