// What holds partway through counting the calls that were moved apart.
part of clocks

// The counts cover the requests that are `done`, and these calls of the next.
spec fn are_counted(by_machine: Map<Text, Correction>, done: [List<Call>], next: [Call]) -> Bool {
  done.all(calls => are_shown(by_machine, calls))
    and are_shown(by_machine, next)
    and every machine, clock in by_machine {
      earlier = done.sum(calls => moved_apart_in(calls, machine, clock.shift))
      clock.machine == machine
        and clock.moved_apart == earlier + moved_apart_in(next, machine, clock.shift)
    }
}

spec fn are_shown(by_machine: Map<Text, Correction>, calls: [Call]) -> Bool {
  every call in calls {
    by_machine.get(call.record.machine) is some(clock) and clock.shows(call)
  }
}
