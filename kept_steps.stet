// Says which steps of a history are still kept, so that its store can tell which versions to
// accept. A store that has no history never uses this.
//
// A step's number is used again after a rewind, so a version names its step by a serial, which
// never is. That's the step's number, plus how many steps had been rewound when it was recorded.

import ./slots { Node }

// The steps from `start` up to the next branch were recorded after `rewound` others were dropped.
data Branch { start: Size, rewound: Size }

internal type KeptSteps {
  internal readonly first: Size = 0,
  // At most one starts at each step, however many rewinds there have been.
  branches: List<Branch> = [],
  // The roots that the last compaction gave to the steps from `first_moved` on.
  moved: List<Node> = [],
  first_moved: Size = 0,
}

internal fn KeptSteps.new() -> KeptSteps { KeptSteps {} }

internal fn KeptSteps.serial_of(self, step: Size) -> Size {
  count = @branches.partition_point(branch => branch.start <= step)
  step + (@branches.get(count - 1)?.rewound else 0)
}

// Returns the kept step that has this serial.
fn KeptSteps.step_of(self, serial: Int) -> Size? {
  count = @branches.partition_point(branch => branch.start + branch.rewound <= serial)
  step = serial - (@branches.get(count - 1)?.rewound else 0)
  if step >= @first and @serial_of(step) == serial { step } else { none }
}

// Returns where a version's root is now, if its step is kept. It was at `root` when it was taken.
internal fn KeptSteps.root_of(self, serial: Int, root: Node) -> Node? {
  @moved.get((try @step_of(serial)) - @first_moved) else root
}

internal fn KeptSteps.forget_before(edit self, step: Size) { @first = step }

// Drops the `count` steps that come after `step`.
internal fn KeptSteps.rewind_to(edit self, step: Size, count: Size) {
  rewound = (@branches.last()?.rewound else 0) + count
  while @branches.last() is some(branch) and branch.start > step { @branches.pop() }
  @branches.push(Branch { start: step + 1, rewound })
  @moved.truncate(step + 1 - @first_moved)
}

// The same steps, once a compaction has given them these roots.
internal fn KeptSteps.moved_to(self, take roots: List<Node>) -> KeptSteps {
  count = @branches.partition_point(branch => branch.start <= @first)
  KeptSteps {
    first: @first,
    branches: @branches[max(count - 1, 0)..],
    moved: roots,
    first_moved: @first,
  }
}
