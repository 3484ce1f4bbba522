# Courier Cash Steward
A library for a Go dispatch service. It decides which couriers can take cash orders, and when they
should deposit. SPEC.md has the brief, and NOTES.md the rules.
