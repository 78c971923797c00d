# parareal

Spreads one pulsating star's long history over all of a machine's cores, by the parareal method. SPEC.md is the brief, and NOTES.md has the rules.
