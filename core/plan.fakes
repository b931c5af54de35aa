// Returns a plan that chooses among all of the processor's speeds, which have to be slowest first,
// or none if the fastest has no room for stalls. It's for tests that need more changes of speed
// than admission would allow.
pub fn plan_with_every_speed(processor: Processor, tasks: [Task]) -> Plan? {
  governor = try Governor.with_room(processor, processor.speeds, tasks)
  Plan { processor, tasks, governor }
}
