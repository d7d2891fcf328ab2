# Group Room Draw

An HTTP service for a college housing lottery, written in Stet. SPEC.md has the brief, and NOTES.md the rules.
