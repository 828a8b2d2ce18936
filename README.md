# inertmail

A TCP server that makes forwarded scam mail safe to read. SPEC.md describes it.
