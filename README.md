# The Jade Saw Yard

A trading game that's played over TCP, a line at a time. SPEC.md describes it.
