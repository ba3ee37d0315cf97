// How a walk's instances come to have the indexes that the reading gives each byte.
part of placement

spec fn indexes_of(instances: [Instance], innermost: Size?) -> [Int] {
  decreases instances.size

  position = innermost else return []
  instance = instances.get(position) else return []
  indexes_of(instances[..position], instance.parent) + [Int(instance.index)]
}

spec fn is_among(parent: Size?, instances: [Instance]) -> Bool {
  if parent is some(position) { position < instances.size } else { true }
}

// Whether each byte of each run has the indexes of that run's parent.
spec fn runs_have_indexes(file: File, instances: [Instance], runs: [Run], end: Int) -> Bool {
  opaque

  every index, run in runs {
    next_start = if index + 1 < runs.size { runs[index + 1].start } else { end }
    is_among(run.parent, instances) and every offset in run.start..next_start {
      file.indexes_at(offset) == indexes_of(instances, run.parent)
    }
  }
}

spec fn Placement.has_indexes(self, file: File) -> Bool {
  runs_have_indexes(file, @instances, @runs, @end)
}

spec fn Walk.indexes(self, parent: Size?) -> [Int] { indexes_of(@placed.instances, parent) }

// Whether the indexes are right so far, and this parent has been placed.
spec fn Walk.is_inside(self, parent: Size?) -> Bool {
  @placed.has_indexes(@file()) and is_among(parent, @placed.instances)
}

spec fn Walk.keeps_indexes(self, earlier: Walk) -> Bool {
  @placed.has_indexes(earlier.file()) and earlier.placed.instances.is_prefix_of(@placed.instances)
}

proof fn indexes_stay(earlier: [Instance], later: [Instance], parent: Size?) {
  require earlier.is_prefix_of(later), is_among(parent, earlier)
  claim indexes_of(later, parent) == indexes_of(earlier, parent)
}

proof fn instance_keeps_indexes(file: File, placed: Placement, instance: Instance) {
  require placed.has_indexes(file)

  spec all = placed.instances + [instance]
  claim runs_have_indexes(file, all, placed.runs, placed.end)
  claim indexes_of(all, placed.instances.size)
    == indexes_of(placed.instances, instance.parent) + [Int(instance.index)]
}

proof fn run_keeps_indexes(file: File, instances: [Instance], runs: [Run], run: Run, end: Int) {
  require runs_have_indexes(file, instances, runs, run.start), is_among(run.parent, instances)
  require every offset in run.start..end {
    file.indexes_at(offset) == indexes_of(instances, run.parent)
  }

  claim runs_have_indexes(file, instances, runs + [run], end)
}

proof fn run_has_indexes(placed: Placement, file: File, offset: Size) {
  require placed.has_indexes(file), offset < placed.end
  claim if placed.run_at(offset) returns run {
    file.indexes_at(offset) == indexes_of(placed.instances, run.parent)
  }
}
