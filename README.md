# Streets Across the Fold

A connection game on a paper town map. SPEC.md has the brief.
