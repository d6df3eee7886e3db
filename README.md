# flowmove

Spreads made-up subscriber traffic across worker threads, and moves busy groups of connections
between them without reordering a packet. SPEC.md is the brief, and NOTES.md has the rules.
