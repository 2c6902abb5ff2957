# confinement

A Stet package that replays traces of a shared two-wire bus, to show why a node went quiet. SPEC.md describes it, and NOTES.md has the rules that it keeps.
