# Box Lacrosse Game Sheet
A scorer's form for the terminal. SPEC.md says what it's for.
