# Clinical Code Set Builder

An HTTP service on Postgres that expands and condenses lists of medical terms, and shows how a new
release of a vocabulary would change each list. SPEC.md describes it, and NOTES.md has its rules.
