# The Scribbling Needles

A game of amateur seismology, played over plain lines of text. SPEC.md has the brief.
