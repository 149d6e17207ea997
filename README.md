# rolz
A text compressor that looks for matches only where the same two bytes came before, so that a copy's address takes very few bits. It's being built: SPEC.md says what it's for, and NOTES.md has its rules.
