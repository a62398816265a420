# Switch Fabric Pattern Finder

Finds the tiers and repeated groups in a switching hall's cabling, draws the pattern once, and shows
the cables that depart from it.

    stet build -o tmp/fabric
    tmp/fabric examples/cables.csv examples/customers.txt --svg tmp/hall.svg

That saves the picture and prints a report, which begins:

    162 cables, 58 switches, 3 tiers, 9 groups
    6 groups match the pattern, and 3 depart from it.

    Exception: 1 cable missing, 1 extra cable
      group 3: row3-agg1 row3-agg2 row3-leaf1 row3-leaf2 row3-leaf3 row3-leaf4
      missing row3-agg1 -- spine2
      extra row3-agg1 -- spine3

- The first file is CSV, with a row for each cable and a header that names the columns `from` and
  `to`. Other columns are ignored. Repeat a row for parallel cables.
- One cable list is one hall, so run each hall apart.
- The second file names the switches that face customers, one on each line. Leave out border leaves
  on the cores, since they can't be told from a small pod.
- `--svg -` prints the picture in place of the report.
- `--reference SWITCH` compares the hall with a group that you know is right. See below.
- `--ignore SWITCH` leaves a switch out of the check, such as a management switch. See below.
- It exits with 0 whatever it finds, 1 for a mistake in a file, 2 for a wrong command line or a file
  that can't be read, and 3 if it can't write.

## Reading the output

The picture draws one group on a card, with its copies stacked behind it and the switches that they
share above it. Each exception has a card of its own, with missing cables in dashed red and extra
ones in orange. If no wiring has a majority and you name no reference, each variant gets a stack, and
nothing is called wrong.

The report is complete. It writes the pattern's cables with the first copy's names, and lists every
group's switches in the same order, so the third name in one group stands for the third in another.
`(x2)` counts parallel cables, and `[name]` is a switch of the pattern that an exception lacks.
A cable between two groups shows in the wiring of both, and is listed once under "Cables between
groups". Cables that touch no group, such as one between two spines, are listed but not compared.

## Comparing with groups that you know are right

A few faults can cost a hall its majority, and a majority calls a pod wrong that was built smaller
on purpose. So check one group of each design by hand, and name any switch in it:

    tmp/fabric cables.csv customers.txt --reference p1-leaf1 --reference p7-agg2

Each reference's wiring is then a pattern, and there are no others and no variants. A group that's
wired like a pattern is stacked with it. Any other is an exception to the pattern for which it has
the fewest missing and extra cables. Ties go to the fewest missing and extra switches, and then to
the lower-numbered pattern. The tiers, the groups and their numbers are as without the option.

    3 groups match the 2 patterns, and 1 departs from them.
    Reference: group 1, group 7

    Exception to pattern 2: 1 cable missing

The picture has a stack for each pattern, and marks the references in its list of copies. If over
half of the groups, and at least two, share a wiring that no reference has, your references still
decide, but a line says "Check the reference", on a yellow banner in the picture. A switch that's in
neither file, has no cables or is in no group is refused with exit code 2, and nothing is written.

The limits are these:
- A reference's own faults become the pattern, and so does a stray cable to it from another group.
  Good groups are then told to copy the fault, and there's no warning unless they have a majority.
- A damaged group can match a smaller design, as a pod with a dead leaf does one that was built with
  a leaf fewer. It's then stacked with that, and the leaf is only counted under "Not compared".
- A hall with no majority is more easily divided wrongly, and references don't help to divide it.
  So see that each reference's line in the report has the switches that you checked.

## Leaving a switch out

Every switch in the cable list is taken for part of the fabric, so a management switch can hide the
pattern. Name each one that you don't want checked, with or without `--reference`:

    tmp/fabric cables.csv customers.txt --ignore mgmt1 --ignore mgmt2

The tiers, groups, repairs and counts are then those that you'd get by deleting its rows from both
files. Another switch whose cables all go to ignored ones is a dead leaf if it's in the customer
list, and otherwise isn't counted. The summary ends with this line, in the picture too:

    Ignored: mgmt1 mgmt2 (13 cables)

The report lists those cables last, under "Cables of ignored switches", so it's still complete. The
picture doesn't draw them. A name that's in neither file, or a reference that's also ignored, is
refused with exit code 2, and nothing is written.

If ignoring a switch that has cables would leave a group short of a switch that other groups have,
or short of a ring's cable, its cables would be called missing. So that's refused too, with exit
code 2 and the name of one such switch:

    fabric: --ignore p2-agg1: the switch is part of a group

You can still ignore a management switch, a spine, an extra switch, the same switch in every pod, a
whole group outside a ring, or every leaf. To tell which it is, the hall is examined a second time,
with each ignored switch put back that's named or cabled like one that's left, unless the groups
share it. That has limits:
- A management switch or a tester that's named or cabled like a group's own can be refused, mostly
  where its group lacks a switch anyway. Delete its rows instead.
- A group's own switch can get through if it has a fault and its name is of another form than the
  others', or if the hall is divided wrongly even with it. Its cables can then be called missing.

## What else a hall holds

The cables can't always settle what a switch is for, so each of these has one rule, with its limits.

**Edge leaves.** A listed leaf with over half of its uplinks on the pods' spines is in no group, so
long as most listed leaves are in pods. It stays in tier 1, and is counted under "Not compared", so
a fault in its uplinks isn't named.
- With half of the listed leaves or more on the spines, those and the spines can become a group, and
  good cables are then called extra. Take the edge leaves off the list, or `--ignore` them.
- Spines are told from a pod's switches by joining more pods, and at least three, or two in a hall
  of two or three. That can fail in a ring of three or four pods, or where the edge leaves are
  spread over more sets of spines than there are pods.

**A group's own switches.** Unlisted switches whose cables lead only to one group or to each other,
such as a pod's firewalls or probes, are that group's own if two or more groups have such switches.
They're in its line and on its card, are compared whatever their names, and keep their tiers.
- If only one group has any, they stay in no group, and its cables to them are extra.
- One that's cabled just like a leaf of its pod is called a leaf, as the next section says, unless
  the pod would then have more leaves than most, and fewer switches of its own.
- With a stray or an unplugged cable it keeps its usual place. But a fault that cuts a group in two,
  cuts it off from the spines or takes a switch's last downlink can get good cables called wrong.
- A switch that's meant to have a cable to a spine too, or to serve two groups, isn't a group's own.
  Groups that each have such a switch show as variants, unless you `--ignore` them all.

**Clocks.** A switch that's cabled to one leaf in each of over half of the pods, and of three at
least, is shared, as a spine is. It's in no group and stays in tier 2, and its cables are part of
the pattern.
- On fewer pods, or on two leaves or more of most of them, it's taken for a pod's own switch, and
  can fuse the pods as a management switch does. Good cables can then be called wrong, so `--ignore`
  it. Among three pods, one cable out or one stray is enough for that.
- It's found by its leaves having no aggregation switch in common. So it can be missed where most of
  a pod's own leaves have none either.

**Pairs that have been cut.** Where most leaves are in pairs and none is dead, two leaves that each
lack a partner are one pair if their names run on from each other, whatever uplinks are out too.
- Names run on if no other leaf's comes between them. So two single leaves that were built so are
  taken for a pair, and three in a row are paired from the first.
- Otherwise they're only a pair if a third of its cables or fewer are out. If they stay apart, each
  is said to lack a switch, and the other's uplinks are called missing under a name in brackets.

## If the customer list is off

An unlisted switch counts as a leaf if either holds:
- It has just the cables of a listed leaf, and they all stay within that leaf's pod. Any number may
  be left out so.
- It has a cable to a group that lacks a leaf, the other groups don't share it, and putting it in
  that place shortens the group's list of missing and extra cables.

The report and the picture are then as if it were listed, and the summary ends with a line such as:

    Cabled as a leaf, but not in the customer list: p1-leaf3 p2-leaf3

A listed switch with cables to over half of the groups, and to at least three, is shared, as a spine
or a service leaf is. The output is as if it weren't listed, except that it's counted under "Not
compared". In a ring or a mesh, where each group has such a switch, they all stay leaves.

These are simple rules for what the input can't always settle, and they have limits:
- A firewall that a fault has left cabled like a leaf isn't called one, as described above.
- An unlisted switch that's cabled only to shared switches could be a core, and stays in no group.
  So does a pod with none of its leaves listed, even if it has just one.
- Any switch that meets the rules is called a leaf, such as a management switch that's cabled like
  one, or a core with few cables that a moved cable has put in a leaf's place.
- The second rule takes a pattern that has the leaf. If most groups lack it, it may be put in a
  higher tier. It can also be missed in a hall of three or four pairs that has a fault too, and in
  a hall of two groups whose cables form one loop.
- A listed switch on half of the groups or fewer, or on just two, is a leaf, and its good cables can
  be called extra. A real leaf with strays to most of the groups is taken for a shared switch.
- Three leaves in a ring and a listed spine are a mesh of four, so the spine stays a leaf.
- Shared switches are found by standing out from the other listed ones. They can be missed if
  they're a large part of the list, or in a small hall that has faults too. Where the groups are
  leaves alone, so can one that's on just some of them, or beside another that has more cables.

## How sure it is

**Proved,** for every run that finishes:
- Every cable that's read is kept, and none is made up. A cable is set aside just when one of its
  switches is ignored. The rest make up the hall that's checked, which has no ignored switch.
- `--ignore` is refused as unknown just when a name is in neither file.
- With no reference, there's a pattern exactly when one stack has two or more groups and over half
  of all the groups. Otherwise every stack is a variant, and there are no exceptions.
- A group that you name as a reference is never an exception, and there are then no variants.
- Once an exception's switches are paired with its pattern's, its missing and extra cables are
  exactly how the two differ, counting parallel cables. So between two named switches, a cable to
  pull is really there, and a cable is only called missing if they have fewer than the pattern does.

**It isn't proved that a repair is the right one, or that every fault is named.** A search finds the
groups and pairs their switches, and the proofs and checks hold even if it goes wrong. Then:
- A good cable can be called extra, and one that was never planned can be called missing.
- A cable to an absent `[name]` or to "(another group)" can be called missing though it's there.
- A miscabled group can be stacked with good ones, since a cable to "(another group)" matches
  wherever it leads.

The limits above and the next section have halls in which the search goes wrong. So does
[REVIEWS.md](REVIEWS.md), though its bugs 1, 4, 5 and 6 have been fixed.

The proofs begin after the files and the names on the command line are read, and end before the text
is written. So naming the far end of an extra cable between groups is only tested.

**Checked on every run,** before anything is written. If a check failed, the program would stop.
- The patterns, copies, exceptions and other listed cables have to give back the cable list, less
  any ignored cables. Each group has to be there once, no switch in two places, and a stacked group
  with just its stack's wiring.
- If there's a picture, each card's solid lines have to be its group's cables, with just the
  shortfall marked missing and just the surplus extra. That's checked before the boxes get their
  positions.

**Only tested:**
- Reading the files, and that the order of the rows changes nothing.
- That groups which are wired alike share a stack, whatever their names.
- That an exception goes with the closest pattern. Tests compare that with a slow model, which tries
  every pairing of switches in small pods.
- Which references are refused, when the warning is given, and that naming copies of the majority's
  pattern only adds the Reference line.
- That ignoring a switch gives the report that deleting its rows does, apart from the Ignored line
  and the last section, and that the section has each ignored cable once.
- That ignoring is refused when it leaves a group short. Tests ignore switches in sound halls and
  rings of many shapes, and expect a refusal just where the plan has a gap, and otherwise no repair.
- The report's text. Tests read it back, with odd names too, rebuild the cable list from it, and
  count each missing and extra cable in that list.
- The picture's layout and labels. Tests read the SVG back, and see which boxes each line touches.
- Finding the tiers and groups. Tests draw regular halls of many shapes, and do one thing to each: a
  stray cable, an unplugged one, a moved end, a dead leaf or a dead switch higher up. Apart from the
  cases below, no other cable may be called missing or extra. They also add spare leaves and kill
  two leaves at once, and give rings of groups a stray or a dead leaf.
- Finding unlisted leaves and listed switches that are shared. Tests leave a leaf out of regular
  halls of many shapes, or list a spine, and expect just the summary to change. The proofs and
  checks above hold whichever switches are taken for leaves.
- Finding edge leaves, a group's own switches, clocks and cut pairs. Tests add each to regular halls
  of many shapes, with and without a fault, and expect just that fault to be named.
- Speed. A hall of 131,072 cables takes a second or two, or five to ten with a hundred faults. A
  listed spine adds a few seconds, and dozens of them can add twenty. Ignoring a switch that could
  be a group's own takes up to twice as long. A small hall in which dozens of cables are wrong can
  take minutes. Each exception is compared with each pattern, so in that large hall, two designs add
  a second or two, and 32 patterns with 31 exceptions add over twenty.

## Where the search can be misled

Finding the groups, and which switch of an exception stands for which of the pattern's, are
searches. A small or badly damaged hall may be divided otherwise than its builders meant, or get a
longer list of departures than it needs. With several patterns, that can also put an exception with
one that isn't the closest. The output still gives back the cable list exactly.
One fault can be enough in these cases:

- A stray runs from a group up to a core with few downlinks: half of the spines or fewer for a lone
  core, or else no more than half as many as each other core has. The cables are then just those of
  an extra switch in the group, so it can be listed as one, with all of its cables extra.
- A stray leaves two switches cabled alike, or a switch loses all of its downlinks and is left
  cabled like a core. Then only their names can tell them apart.
- A switch dies under a lone core that has the same spines, or two die under two cores. The cores
  are taken for them, unless their names are of another form, as core1 is beside p1-agg1 and
  p2-agg1.
- A moved cable was all that held its group together or to the spines, or it now skips a tier from a
  leaf in groups that are three tiers tall. The hall can then lose its pattern.
- One of just three groups is cut into equal halves, which are then taken for the groups, unless
  they're leaves whose names run on. In a ring whose halves use separate spines, the fault can go
  unreported.
- The groups form a ring, and are only held together by cables like the ring's, as leaf pairs are.
  Such a hall isn't regular. Even with no fault it may be divided by leaf or by plane.

It can also be misled with no fault at all:

- A management switch that's cabled to every leaf fuses pods of several leaves, unless you
  `--ignore` it. Each leaf is then a group, there's a variant for each pod, and no fault is named.
- Border leaves on the cores become an exception if they're in the customer list.
- Two halls in one list are each one group, so a fault in one isn't named. One that's under a third
  the size of the other becomes exceptions.

Some faults aren't noticed, since cables outside the groups and the course of a ring aren't
compared. A missing cable from a spine to a core only changes a count under "Not compared", a shared
switch with no cables left leaves no trace, and a ring that two swapped cables have broken in two
still matches.
