# Walk-in triage queue

An HTTP service that gives a clinic's walk-in patients ticket numbers. SPEC.md says what it's for.
