# Recurring Charge Finder

A TCP server that finds subscriptions and regular bills in transaction histories. SPEC.md has the brief.
