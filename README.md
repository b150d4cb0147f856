# Busiest Names Across the Fleet

A UDP collector that merges many hosts' shortened top lists into one ranking. SPEC.md describes it.
