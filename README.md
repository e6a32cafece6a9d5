# bracha
Bracha's reliable broadcast for any payload. SPEC.md describes it, and NOTES.md lists its rules.
