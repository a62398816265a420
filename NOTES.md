# Notes

## Open questions about the spec
- **Is a switch with one cable to a leaf and a few to spines a core, or an extra switch?** The
  cables are the same either way. It's taken for a core with a stray if it has over half as many
  downlinks as some other core, or, where there's no other, cables to over half of the spines. So a
  stray to a switch with fewer than that can get it called extra, with all of its cables.
- **Where does a group end, in a ring of groups that are held together by cables like the ring's?**
  A ring of leaf pairs is just a ring of leaves. Such a hall may be divided by leaf or by plane,
  even with no fault. Should it count as regular? If so, rule 8 is still broken there: in a ring of
  three chains of leaves on separate spines, a stray can get another cable called missing,
  or leave no pattern.
- **Should it be possible to leave switches out, or say what they're for?** Today each is taken as
  part of the fabric, so a faultless hall can look wrong:
  - A management switch that's cabled to every leaf fuses the pods. Each leaf is then a group,
    there's a variant for each pod, and no fault is named.
  - Border leaves on the cores become an exception, as does a spine that faces customers or a
    service leaf with a cable to each pod. Their good cables are called extra.
- **Is a switch that's cabled just like a leaf, but isn't in the customer list, a leaf?** Today it's
  not. Its pod lacks a leaf, and its cables are called both missing, to `[name]`, and extra. That
  goes against rule 5. The alternative is to seat it, and say that the list doesn't have it.
- **Should two halls in one cable list be examined apart?** Today each is one group, so one fault
  makes two variants and isn't named. A hall under a third the size of the other becomes exceptions.
- **Should cables outside the groups, and the course of a ring, be compared?** Today a missing cable
  from a spine to a core only changes a count under "Not compared". Two swapped cables that break a
  ring in two still get "All groups match".

## Rules that must always hold
1. The pattern, its copies and the listed exceptions give back my cable list exactly. No cable is
   lost or made up, and parallel cables each count.
2. A group is stacked only when its wiring matches the pattern, so no fault hides in the stack.
3. Groups that are wired alike are stacked together, whatever their switches are called.
4. Nothing is called wrong unless more than half of the groups agree on a wiring.
5. I'm never sent to add a cable that's there, or to pull one that isn't.
6. The order of my cable list, and which end of a cable comes first, change nothing.
7. In a regular hall where most groups are untouched, one dead leaf adds no group, and no more
   cables are called missing than it had. As always, a cable between two groups is listed in both.
8. In such a hall, one stray cable, however many tiers it skips, gets no other cable called missing
   or extra. That stops at the first open question: a switch above the spines is only safe if it has
   over half as many downlinks as another there, or is alone there and on over half of the spines.

## Other rules
- A majority is over half of the groups, and at least two. A wiring that is only the most common one
  is shown as a variant.
- Copies use the same shared switches. A group's own switches may have any names, but a cable to
  another spine is another wiring. So groups that are spread evenly over several sets of spines show
  as variants.
- If there's a pattern, a smaller or larger group is an exception, even if it was built so on
  purpose.
- Cables that touch no group are listed and not compared, so a missing one between two shared
  switches isn't noticed.
- Tier 1 faces customers, and a switch's tier is one more than its distance from there. A few cables
  that skip tiers don't pull a switch down, though one between two shared switches may. A switch
  that no customer can reach has no tier.
- A switch that a group has no place for, and has just a cable or a few to, belongs to a higher tier
  if it has over half of the downlinks that are called for there. So it does if the groups are short
  of a switch in that tier. Otherwise it's an extra switch.
- A switch that has lost all of its downlinks stays in its group. If it's cabled just like the
  cores, that takes a name that's closer to one in the group than to any other. Otherwise it's taken
  for a core, and the group lacks a switch. So it is if the groups name that tier's switches alike
  but for their numbers, and its name is of another form.
- Two part-groups that dead leaves could each complete stay apart. They're only taken for one that's
  been cut if their leaves' names run on from each other, and don't have a dead leaf's on both
  sides.
- A group whose leaves are all dead is no group. They're counted under "Not compared". In a ring,
  the rest of it stays a group, unless it's a switch with a cable to every other group.
- A leaf whose only uplink was moved to a shared switch is in no group, and its pod lacks a leaf.
- Groups are as tall as they can be while the hall still divides into several. They're pods in a
  three-tier hall, and leaves or cabled pairs of leaves in a two-tier one. They aren't nested.
- Names never decide whether two groups match. They set the order, with leaf2 before leaf10, and
  break ties that the cables can't. They're case-sensitive. Spaces around them and invisible
  characters in them are dropped, and an accented letter is the same however it's encoded.
- A name can't be empty or have a control character. One with a space, a quote or a bracket is
  shown in quotes.
- A loopback is a cable like any other.
- If most groups have a cable to another group, as in a ring of pods, that's part of the pattern.
  Which switch of which group it leads to isn't compared.
- A dead leaf, which is a customer-facing switch with no cables, is kept. Where the pattern is a
  single leaf, it's a group too, and so an exception, unless there are so many that the pattern
  would lose its majority. Otherwise it's in no group and is counted under "Not compared", since
  nothing says which pair or pod it belongs to. If every leaf is dead, there are no groups.
- The picture stacks at most 12 sheets behind a card, and lists every copy below it. Where a panel
  has over 40 shared switches, those that are cabled alike share a box.
- Each parallel cable has a line, but ten or more merge into a band. The report counts them.
- Variants go from the most common to the least, and the cables that not all of them have are
  violet.
- The picture is never saved over an input file.
