# plumes
A library for a leak survey van's C program. It turns streams of methane, ethane and position
readings into located plumes. SPEC.md has the brief, and NOTES.md the rules.
