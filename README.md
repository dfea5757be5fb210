# Held Messages Keep Their Place

An HTTP service for advisers' conversations with their clients. SPEC.md says what it's for, and
NOTES.md lists its rules.
