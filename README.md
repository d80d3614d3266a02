# Wedding Packages Without Gaps

A wedding planner's HTTP service, on Postgres. It combines vendors' packages to cover a couple's
needs. SPEC.md has the brief, and NOTES.md has the rules.
