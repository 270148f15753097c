# Preservation Copy Audit

An HTTP service that schedules integrity checks across a library's storage sites. SPEC.md describes
it, and NOTES.md has its rules.
