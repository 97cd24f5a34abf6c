# Loaded Both Ways
Combines a week's timber hauls into tours that cut empty driving. SPEC.md says what it has to do.
