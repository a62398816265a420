# Notes

## Open questions about the spec
- **Is a majority more than half?** Taken as yes: more than half of the groups, and at least two of
  them. A wiring that is only the most common one is shown as a variant.
- **Do copies have to use the same shared switches?** Taken as yes. A group's own switches may have
  any names, but a cable to another spine is another wiring. So a hall whose groups are spread
  evenly over several sets of spines shows variants.
- **Is a smaller or larger group wrong?** The spec has one pattern, so if that has a majority, a
  group that was built smaller on purpose is an exception with missing switches.

## Rules that must always hold
1. The pattern, its copies and the listed exceptions give back my cable list exactly. No cable is
   lost or made up, and parallel cables each count.
2. A group is stacked only when its wiring matches the pattern, so no fault hides in the stack.
3. Groups that are wired alike are stacked together, whatever their switches are called.
4. Nothing is called wrong unless more than half of the groups agree on a wiring.
5. I'm never sent to add a cable that's there, or to pull one that isn't.
6. The order of my cable list, and which end of a cable comes first, change nothing.
