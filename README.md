# groups
Mergeable groups of keyed numbers, where a whole group can be raised or lowered at once. SPEC.md
says what the package is for.
