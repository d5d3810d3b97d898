// Says which steps of a history are still kept, so that its store can tell which versions to
// accept. A store that has no history never uses this.

internal type KeptSteps { internal readonly first: Size = 0 }

internal fn KeptSteps.new() -> KeptSteps { KeptSteps {} }

internal fn KeptSteps.forget_before(edit self, step: Size) { @first = step }
