# seamless

Runs a signal filter on overlapping stretches of a long recording in parallel. SPEC.md describes
it, and NOTES.md has its rules.
