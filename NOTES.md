# Notes

## Open questions
- **Should a hidden record stop the build?** SPEC.md says only that it's "reported". So the zones
  are still built, without that record, and it's returned beside them.
- **Should a derived record be reported when it's hidden?** It is, like any other, since whoever runs
  the delegated zone would have to publish it.

## Rules that must always hold
1. An alias never shares its name with another record, or with a second alias.
2. No record that I describe is lost silently. It's in the closest zone that holds its name, or it's
   reported as hidden beneath a delegation, or the plan is refused.
3. A zone has the addresses that its delegations depend on, and nothing else beneath them.
4. Every shortened name expands to the full name that I meant.
5. A zone's serial number advances exactly when its published contents change.
6. A text value reads back as I gave it, however long it is and whatever it holds.
