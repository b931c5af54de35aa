#!/bin/sh
# The deadline proof relies on a plan's speeds. So in a scratch copy, this admits an overloaded set
# at a speed that the processor lacks, and checks that the prover refuses that.
set -eu

scratch=$(mktemp -d)
trap 'rm -rf "$scratch"' EXIT
cp -R core tests package.stet slowdown.stet "$scratch"
cd "$scratch"

cat >> core/plan.stet <<'END'

pub fn admit_at_full_speed(processor: Processor) -> Plan? {
  tasks = [Task { period: 1, cycles: 1000 }]
  governor = try Governor.new([processor.full_speed()], 0, tasks)
  Plan { processor, tasks, governor }
}
END

# This passes, so the made-up speed is the only thing that the second proof can object to.
stet prove admit_at_full_speed

sed '/^  governor = try/s/processor.full_speed()/Speed { rate: 1000, power: 0 }/' core/plan.stet > changed
mv changed core/plan.stet
if stet prove admit_at_full_speed > verdict 2>&1; then
  echo "A plan with a made-up speed was proved." >&2
  exit 1
fi

cat verdict
grep -q "this claim is false" verdict
