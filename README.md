# Best Copy of Every Frame
`bestcopy` merges two ground stations' recordings of a satellite's pass. It is being built: SPEC.md
says what it will do, and NOTES.md has its rules.
