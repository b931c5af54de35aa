// The arithmetic behind plan.stet's claims.

part of plan

// Which speeds are skipped doesn't depend on the common multiple over which they're compared.
proof fn is_kept_over_any_span(
  processor: Processor,
  tasks: [Task],
  speed: Speed,
  scale: Scale,
  span: Scale,
) {
  require repeats_in(tasks, scale), repeats_in(tasks, span)
  claim is_kept(processor, tasks, speed, scale) == is_kept(processor, tasks, speed, span)

  prove every fast in processor.speeds {
    (declared_energy(processor, tasks, speed, scale)
        < declared_energy(processor, tasks, fast, scale))
      == (declared_energy(processor, tasks, speed, span)
        < declared_energy(processor, tasks, fast, span))
  } by {
    // Both sides grow in the same proportion, so their order is kept.
    energy_is_in_proportion(processor, tasks, speed, scale, span)
    energy_is_in_proportion(processor, tasks, fast, scale, span)
  }
}

proof fn energy_is_in_proportion(
  processor: Processor,
  tasks: [Task],
  speed: Speed,
  scale: Scale,
  span: Scale,
) {
  require repeats_in(tasks, scale), repeats_in(tasks, span)
  claim declared_energy(processor, tasks, speed, span) * scale
    == declared_energy(processor, tasks, speed, scale) * span

  governor.load_is_the_same(tasks, speed.rate, span, scale)
}
