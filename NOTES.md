# Notes

## Rules that must always hold
1. The patterns, their copies, the exceptions and the other listed cables give back my cable list
   exactly. No cable is lost or made up, parallel cables each count, and each ignored cable is in
   the report once.
2. Groups are stacked together just when they're wired alike, so no fault hides in a stack. It
   doesn't matter what their switches are called, even their own firewalls and probes.
3. Nothing is called wrong unless more than half of the groups agree on a wiring, or I name a
   reference.
4. An exception's missing and extra cables are just how it differs from the pattern that it's listed
   against. I'm never sent to add a cable that's there, even one of an ignored switch, or to pull
   one that isn't.
5. A reference is never an exception. Naming only groups that already match the majority's pattern
   changes nothing in the report but the Reference line.
6. The order of my cable list, and which end of a cable comes first, change nothing.
7. In a regular hall where most groups are untouched, one dead leaf adds no group, and no more
   cables are called missing than it had.
8. In such a hall, one stray cable, however many tiers it skips, gets no other cable called missing
   or extra. A switch above the spines is only safe from that if it has over half as many downlinks
   as another there, or is alone there and on over half of the spines.
9. In a regular hall of pods or pairs, leaving one leaf out of the customer list changes nothing in
   the report but the line that names it. That takes another leaf in its group: without its only
   one, a pod is cabled just like a border leaf on cores, which has to stay in no group.
10. In a regular hall of three or more groups, listing a spine that all of them share gets no cable
    called missing or extra.
11. Ignoring a switch, such as a management switch, gives the groups and the repair list that I'd
    get by deleting its rows from both files. If it would leave a group short of a switch that other
    groups have, or short of a ring's cable, the run is refused instead.
12. So long as most listed leaves are in pods, leaves that are straight on the spines change no
    group. They're in no group, and are counted under "Not compared".

Rules 2, 3, 5, 7 to 10 and 12 are about the hall that's left without the ignored switches. A
reference's own faults become the pattern, so rules 7, 8 and 10 take untouched references.

Rules 7 to 10 ask for a regular hall. One of several designs isn't regular, since a group with a
stray may be closer to another design. Nor is a ring of groups that are held together only by cables
like the ring's. README.md's limits name the halls in which the program falls short of these rules.

## Other rules

Groups and their wiring
- Groups are as tall as they can be while the hall still divides into several. They're pods in a
  three-tier hall, and leaves or pairs in a two-tier one. They aren't nested. Any of those can have
  switches of its own above it, as a leaf may have its customers' equipment.
- Groups are in the order of their first switches, counting their own switches too.
- Copies use the same shared switches, so a cable to another spine is another wiring. Groups that
  are spread evenly over several sets of spines show as variants, or need a reference for each set.
- If most groups have a cable to another group, as in a ring of pods, that's part of the pattern.
- A loopback is a cable like any other.

Tiers
- A switch's tier is one more than its distance from the leaves. Edge leaves, clocks and a few
  cables that skip tiers don't pull a switch down, though a cable between two shared switches may. A
  switch that no leaf can reach has no tier.
- A switch that a group has no place for, and has just a cable or a few to, belongs to a higher tier
  if the groups are short of a switch there, or if it has over half of the downlinks that are called
  for there. That's as many as some other switch there has, or with no other, one to each switch in
  the tier below. Otherwise it's an extra switch, and all of its cables are extra.
- A switch that has lost all of its downlinks stays in its group. If it's cabled just like the
  cores, that takes a name that's closer to one in the group than to any other. Otherwise it's taken
  for a core, and the group lacks a switch. So it is if the groups name that tier's switches alike
  but for their numbers, and its name is of another form.
- A group's own switch that a fault has moved to another tier, cut off or cabled to something else
  too only keeps its usual place and tier if fewer cables depart that way.

Dead leaves and cut groups
- Where the pattern is a single leaf, a dead leaf is a group too, and so an exception, unless there
  are so many that the pattern would lose its majority. Otherwise it's in no group and is counted
  under "Not compared", since nothing says which pair or pod it belongs to.
- A group whose leaves are all dead is no group. In a ring, the rest of it stays one, unless it's a
  switch with a cable to every other group. If every leaf is dead or ignored, there are no groups,
  and that isn't an error.
- Two part-groups that dead leaves could each complete stay apart. They're only taken for one that's
  been cut if their leaves' names run on, and don't have a dead leaf's on both sides.
- A cut pair is joined by its names only where pairs are the groups, two or more are whole, and
  those have more leaves than are left alone.
- A leaf whose only uplink was moved to a shared switch is in no group, and its pod lacks a leaf.

Edge leaves, clocks and the customer list
- An edge leaf's cable to a pod is extra in that pod. A leaf with as many uplinks to a pod as to the
  spines is the pod's, and one on a superpod's own spines is the superpod's. Leaves that could be a
  ring's pod stay in the groups if fewer cables depart that way, and no more than one stray's.
- Where the groups are blocks of several pods, a clock has to reach over half of the blocks and
  three, or all.
- An unlisted switch has a listed leaf's cables only if the far ends are the very same, so the two
  leaves of a pair don't count. To be a leaf otherwise, it has to fill a place in the majority's
  pattern, and be joined to a known leaf of that group. The other groups share it if it has cables
  to over half of the groups, and to three.
- Rules 7 and 8 come before the rules for the customer list. So a core isn't taken for an unlisted
  leaf if that would leave more exceptions, or more places empty than dead leaves account for. And a
  listed switch that reaches most groups stays a leaf if the hall is a ring through its leaves, or
  has just one stray, and fewer cables depart that way.
- A listed switch's groups are counted as they'd be if it weren't listed, even if it's a clock. If
  it's shared, the picture doesn't list it with the leaves that are in no group.

Refusals
- A wrong name after `--ignore` is reported first, then a wrong reference, and then a group that
  ignoring leaves short. A name that no file could hold, such as an empty one, is in neither file.
- As a reference, an ignored switch is refused as being in no group, even if it has no cables. One
  whose cables all go to ignored switches is refused as having no cables, and so is a dead leaf,
  even where it's a group.
- A group is short of what the majority or a reference has, or what two more that are wired like it
  have. With no pattern, it's short of what any other has. Ignoring just a pod's leaves is refused,
  but a group counts as wholly ignored if no leaf can reach what's left of it.
- The picture is never saved over an input file.

Names
- Names set the order, with leaf2 before leaf10, and break ties that the cables can't. They're
  case-sensitive. Spaces around them and invisible characters in them are dropped, and an accented
  letter is the same however it's encoded.
- A name can't be empty or have a control character. One with a space, a quote or a bracket is shown
  in quotes.

The report and the picture
- The Ignored line counts a cable between two ignored switches once, and says "0 cables" if there
  are none.
- The counts in the second line and in "Check the reference" take commas. The numbers of groups and
  patterns, as in "group 2000", don't.
- The picture's lines of unlisted leaves, references and ignored switches wrap. The report's don't.
- The picture stacks at most 12 sheets behind a card, and lists every copy below it, with
  "(reference)" after each reference. An exception's card names its pattern in its heading.
- Where a panel has over 40 shared switches, those that are cabled alike share a box.
- Each parallel cable has a line, but ten or more merge into a band.
- Variants go from the most common to the least, and the cables that not all of them have are
  violet.
