# slowdown
A deadline scheduler that lowers the processor's speed when jobs finish under budget. SPEC.md describes it.
