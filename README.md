# Switch Fabric Pattern Finder

A carrier's switching hall has thousands of cables that are supposed to follow a regular pattern.
This command reads the hall's cable list, works out that pattern, and tells you which cables are
missing and which are extra. It prints a report, and can draw the pattern as an SVG picture. You
don't have to give it the hall's design.

## The words that it uses

- A **leaf** is a switch that faces customers. A **dead leaf** is one that has no cables.
- A **tier** is a level of switches. The leaves are tier 1, the switches that they're cabled to are
  tier 2, and so on. A cable to a higher tier is an **uplink**, and one to a lower is a
  **downlink**.
- A **pod** is a set of leaves together with the switches in tier 2 that serve just them, which are
  its **aggregation switches**. A **pair** is two leaves that are cabled to each other.
- A **spine** is a switch that joins the pods, or in a hall of two tiers, the leaves. A **core** is
  a switch above the spines.
- A **group** is the unit that the hall repeats, such as a pod, a pair or a single leaf. Spines and
  cores are **shared** by the groups, and are in none of them. In a **ring** each group is also
  cabled to the next one, and in a **mesh** to all of the others.
- A **stray** is a cable that the design doesn't call for.
- A **stack** is a set of groups that are wired alike. If one stack has over half of the groups, and
  at least two, it has a **majority**. Its wiring is then the **pattern**, and each other group is
  an **exception**. Otherwise each stack is a **variant**, and nothing is called wrong.

## Checking a hall

From the top of this project, build the command and run it on the example hall:

    stet build -o tmp/fabric
    tmp/fabric examples/cables.csv examples/customers.txt --svg tmp/hall.svg

That saves the picture as tmp/hall.svg, and prints a report that begins:

    162 cables, 58 switches, 3 tiers, 9 groups
    6 groups match the pattern, and 3 depart from it.

    Exception: 1 cable missing, 1 extra cable
      group 3: row3-agg1 row3-agg2 row3-leaf1 row3-leaf2 row3-leaf3 row3-leaf4
      missing row3-agg1 -- spine2
      extra row3-agg1 -- spine3

So this hall has nine pods, and six of them agree. In the third, a cable from row3-agg1 goes to
spine3 where the pattern has it go to spine2. Read the [limits](#limits) before you pull a cable,
since the command can be misled.

To check a hall of your own, give it two files:
- The cable list is a CSV file with a row for each cable, and a header that names the columns `from`
  and `to`. Other columns are ignored. Repeat a row for parallel cables. One list is one hall, so
  run each hall apart.
- The customer list names the leaves, one on each line. Leave out any border leaves, which are those
  that are cabled to the cores.

With `--svg -`, it prints the picture in place of the report. It exits with 0 whatever it finds,
with 1 for a mistake in a file, with 2 for a wrong command line or a file that can't be read, and
with 3 if it can't write.

### Reading the output

The picture draws one group on a card, with its copies stacked behind it and the switches that they
share above it. Each exception has a card of its own, with missing cables in dashed red and extra
ones in orange. If there's no pattern, each variant gets a stack.

The report is complete, so you could rebuild the cable list from it. It writes the pattern's cables
with the first copy's names, and lists every group's switches in the same order, so the third name
in one group stands for the third in another. `(x2)` counts parallel cables, and `[name]` is a
switch of the pattern that an exception lacks. A cable between two groups shows in the wiring of
both, and is listed once under "Cables between groups". Cables that touch no group, such as one
between two spines, are listed too, and the summary counts them under "Not compared".

## Comparing with groups that you know are right

A few faults can cost a hall its majority, and a majority calls a pod wrong that was built smaller
or larger on purpose. So check one group of each design by hand, and name any switch in it. That
group is then a **reference**. If the example's third pod were meant to differ, you'd run:

    tmp/fabric examples/cables.csv examples/customers.txt --reference row1-agg1 --reference row3-agg1

The summary then says:

    7 groups match the 2 patterns, and 2 depart from them.
    Reference: group 1, group 3

Each reference's wiring is a pattern, and there are no others and no variants. A group that's wired
like a pattern is stacked with it. Any other is an exception to the pattern for which it has the
fewest missing and extra cables. Ties go to the fewest missing and extra switches, and then to the
lower-numbered pattern. The leaves, the tiers, the groups and their numbers are found just as they
are without the option.

The picture has a stack for each pattern, and marks the references in its list of copies. If a
majority shares a wiring that no reference has, your references still decide, but a line says "Check
the reference", on a yellow banner in the picture. A switch that's in neither file, has no cables or
is in no group is refused with exit code 2, and nothing is written.

## Leaving a switch out

Every switch in the cable list is taken for part of the fabric, so a management switch can hide the
pattern. Name each switch that you don't want checked, with or without `--reference`. This leaves
two of the example's spines out:

    tmp/fabric examples/cables.csv examples/customers.txt --ignore spine3 --ignore spine4

The tiers, groups, repairs and counts are then those that you'd get by deleting its rows from both
files. Another switch whose cables all go to ignored ones is a dead leaf if it's in the customer
list, and otherwise isn't counted. The summary ends with this line, in the picture too:

    Ignored: spine3 spine4 (37 cables)

The report lists those cables last, under "Cables of ignored switches", so it's still complete. The
picture doesn't draw or list them. A name that's in neither file, or a reference that's also
ignored, is refused with exit code 2, and nothing is written.

If ignoring a switch that has cables would leave a group short of a switch that other groups have,
or short of a ring's cable, its cables would be called missing. So that's refused too, with exit
code 2 and the name of one such switch:

    fabric: --ignore row2-agg1: the switch is part of a group

You can still ignore a management switch, a spine, an extra switch, the same switch in every pod, a
whole group outside a ring, or every leaf. To tell which it is, the hall is examined a second time,
with each ignored switch put back that's named or cabled like one that's left, unless the groups
share it.

## What else a hall holds

The cables can't always settle what a switch is for, so each of these has one rule.

**Edge leaves** are listed leaves with over half of their uplinks on the pods' spines. They're in no
group, so long as most listed leaves are in pods. They stay in tier 1, and are counted under "Not
compared".

**A group's own switches** are unlisted ones whose cables lead only to that group or to each other,
such as a pod's firewalls or probes, if two or more groups have such switches. They're in its line
and on its card, are compared whatever their names, and keep their tiers. With a stray or an
unplugged cable, such a switch keeps its usual place. One that's cabled just like a leaf of its pod
is called a leaf, unless the pod would then have more leaves than most, and fewer switches of its
own. So a firewall pair with its own cable out stays firewalls.

**A clock** is any switch that's cabled to one leaf in each of over half of the pods, and of three
at least. It's shared, as a spine is. It's in no group and stays in tier 2, and its cables are part
of the pattern.

**A pair that has been cut** is put back together by its names. Where most leaves are in pairs and
none is dead, two leaves that each lack a partner are one pair if their names run on from each
other, whatever uplinks are out too. Names run on if no other leaf's comes between them. Otherwise
the two are only a pair if a third of its cables or fewer are out.

## If the customer list is off

An unlisted switch counts as a leaf in either of two cases:
1. It has just the cables of a listed leaf, and they all stay within that leaf's pod. Any number may
   be left out so.
2. It has a cable to a group that lacks a leaf, the other groups don't share it, and putting it in
   that place shortens the group's list of missing and extra cables.

The report and the picture are then as if it were listed, and the summary has a line such as:

    Cabled as a leaf, but not in the customer list: p1-leaf3 p2-leaf3

A listed switch with cables to over half of the groups, and to at least three, is shared, as a spine
is. The output is as if it weren't listed, except that it's counted under "Not compared". In a ring
or a mesh, where each group has such a switch, they all stay leaves.

## What's proved and what's only tested

**These are proved,** for every run that finishes:
- Every cable that's read is kept, and none is made up. A cable is set aside just when one of its
  switches is ignored. The rest make up the hall that's checked, which has no ignored switch.
- `--ignore` is refused as unknown just when a name is in neither file.
- With no reference, there's a pattern exactly when one stack has two or more groups and over half
  of all the groups. Otherwise every stack is a variant, and there are no exceptions.
- A group that you name as a reference is never an exception, and there are then no variants.
- Once an exception's switches are paired with its pattern's, its missing and extra cables are
  exactly how the two differ, counting parallel cables. So between two named switches, a cable to
  pull is really there, and a cable is only called missing if they have fewer than the pattern does.

**It isn't proved that a repair is the right one, or that every fault is named.** A search finds the
groups and pairs their switches, and the proofs and checks hold even if it goes wrong, as it does in
the halls under [Limits](#limits). The proofs begin after the files and the names on the command
line are read, and end before the text is written. So naming the far end of an extra cable between
groups is only tested.

**These are checked on every run,** before anything is written. If a check failed, the program would
stop.
- The patterns, copies, exceptions and other listed cables have to give back the cable list, less
  any ignored cables. Each group has to be there once, no switch in two places, and a stacked group
  with just its stack's wiring.
- If there's a picture, each card's solid lines have to be its group's cables, with just the
  shortfall marked missing and just the surplus extra. That's checked before the boxes get their
  positions.

**The rest is only tested:**
- Tests check how the files are read, and that the order of the rows changes nothing.
- They check that groups which are wired alike share a stack, whatever their names.
- They check that an exception goes with the closest pattern, against a slow model that tries every
  pairing of switches in small pods.
- They check which references are refused, when the warning is given, and that naming copies of the
  majority's pattern only adds the Reference line.
- They check that ignoring a switch gives the report that deleting its rows does, apart from the
  Ignored line and the last section, and that the section has each ignored cable once.
- They ignore switches in sound halls and rings of many shapes, and expect a refusal just where that
  leaves a group short, and otherwise no repair.
- They read the report back, with odd names too, rebuild the cable list from it, and count each
  missing and extra cable in that list.
- They read the SVG back, and see what each box is called and which boxes each line touches.
- They check how the tiers and groups are found, by drawing regular halls of many shapes and doing
  one thing to each: a stray, an unplugged cable, a moved end, a dead leaf or a dead switch higher
  up. Apart from the limits below, no other cable may be called missing or extra. They also add
  spare leaves, kill two leaves at once, and give rings of groups a stray or a dead leaf.
- They leave a leaf out of the customer list of such halls, or list a spine, and expect just the
  summary to change. The proofs and checks above hold whichever switches are taken for leaves.
- They add edge leaves, a group's own switches, clocks and cut pairs to such halls, with and without
  a fault, and expect just that fault to be named.
- A script runs a hall of 131,072 cables, and checks its answers.

To run the proofs and the tests, use `stet prove --thorough` and `stet test --thorough --scripts`.
To change the program, start with [NOTES.md](NOTES.md) for its rules, and with
[src/search.stet](src/search.stet) for the steps of the search.

## Limits

Finding the groups, and which switch of an exception stands for which of the pattern's, are
searches. A small or badly damaged hall may be divided otherwise than its builders meant, or get a
longer list of missing and extra cables than it needs. The output still gives back the cable list
exactly, but when a search goes wrong:
- A good cable can be called extra, and one that was never planned can be called missing.
- A cable to an absent `[name]` or to "(another group)" can be called missing though it's there.
- A miscabled group can be stacked with good ones, since a cable to "(another group)" matches
  wherever it leads.
- With several patterns, an exception can be put with one that isn't the closest.

### Faults that aren't noticed
- Cables outside the groups aren't compared. So a missing cable from a spine to a core only changes
  a count under "Not compared", and a fault in an edge leaf's uplinks isn't named.
- A shared switch with no cables left leaves no trace.
- The course of a ring isn't compared, so one that two swapped cables have broken in two still
  matches.
- Among four pairs, two cables that are swapped between pairs give "All 8 groups match".
- Two blocks of pods under cores are two groups, so one fault gives variants.
- Two halls in one list are each one group, so a fault in one isn't named. One that's under a third
  the size of the other becomes exceptions.

### Sound halls that are misread
- Two half-size pods are taken for one, even with references.
- A management switch that's cabled to every leaf fuses pods of several leaves, unless you
  `--ignore` it. Each leaf is then a group, there's a variant for each pod, and no fault is named.
- Border leaves on the cores can't be told from a small pod, so they become an exception if they're
  in the customer list.
- Uneven numbers of customers' devices on the leaves give variants.
- A ring whose groups are only held together by cables like the ring's, as pairs are, isn't a
  regular hall. With or without a fault, it may be divided by leaf, or by which spines are used.

### Faults that mislead the search
- A stray runs from a group up to a core with few downlinks: half of the spines or fewer for a lone
  core, or else no more than half as many as each other core has. The cables are then just those of
  an extra switch in the group, so it can be listed as one, with all of its cables extra.
- Strays from all of a pod's leaves to one core get an aggregation switch's good cables called
  extra.
- A stray leaves two switches cabled alike, or a switch loses all of its downlinks and is left
  cabled like a core. Then only their names can tell them apart.
- A switch dies under a lone core that has the same spines, or two die under two cores. The cores
  are taken for them, unless their names are of another form, as core1 is beside p1-agg1 and
  p2-agg1.
- A moved cable was all that held its group together or to the spines, or it now skips a tier from a
  leaf in groups that are three tiers tall. The hall can then lose its pattern.
- One of just three groups is cut into equal halves, which are then taken for the groups, unless
  they're leaves whose names run on. In a ring whose halves use separate spines, the fault can go
  unreported.
- Among pods of two designs, one unplugged cable can get good ones called extra.

### Pairs
- A pair's cables in the wrong leaf, or two strays between the same two pairs, get good cables
  called wrong. So does an unlisted leaf whose cable to its partner is out.
- Two single leaves that were built so are taken for a cut pair if their names run on, and three in
  a row are paired from the first.
- If a cut pair's leaves stay apart, each is said to lack a switch, and the other's uplinks are
  called missing under a name in brackets.

### Edge leaves
- With half of the listed leaves or more on the spines, those and the spines can become a group, and
  good cables are then called extra. Take the edge leaves off the list, or `--ignore` them.
- Spines are told from a pod's switches by joining more pods, and at least three, or two in a hall
  of two or three. That can fail in a ring of three or four pods, or where the edge leaves are
  spread over more sets of spines than there are pods.
- An edge leaf on one spine, with a stray to a pod, is taken for that pod's.
- A one-leaf pod that has lost its only uplink, and whose leaf has a stray to the spine, is taken
  for an edge leaf.

### A group's own switches, and clocks
- If only one group has switches of its own, they stay in no group, and its cables to them are
  extra.
- Where groups have such switches, a fault that cuts a group in two, cuts it off from the spines or
  takes a switch's last downlink can get good cables called wrong.
- A switch that's meant to have a cable to a spine too, or to serve two groups, isn't a group's own.
  Groups that each have such a switch show as variants, unless you `--ignore` them all.
- A clock on half of the pods or fewer, on just two, or on two leaves or more of most of them, is
  taken for a pod's own switch, and can fuse the pods as a management switch does. Good cables can
  then be called wrong, so `--ignore` it. Among three pods, one cable out or one stray is enough.
- A clock is found by its leaves having no aggregation switch in common. So it can be missed where
  most of a pod's own leaves have none either.

### Mistakes in the customer list
- An unlisted switch that's cabled only to shared switches could be a core, and stays in no group.
  So does a pod with none of its leaves listed, even if it has just one.
- Leaving one leaf off the list can drop its whole pod, where pods have just two leaves, cabled to
  each other. The pod is then only counted under "Not compared".
- Any switch that meets the rules for an unlisted leaf is called one, such as a management switch
  that's cabled like a leaf, or a core with few cables that a moved cable has put in a leaf's place.
  The exception is a firewall that a fault has left cabled like a leaf, which isn't called one.
- The second of those rules takes a pattern that has the leaf. If most groups lack it, it may be put
  in a higher tier. It can also be missed in a hall of three or four pairs that has a fault too, and
  in a hall of two groups whose cables form one loop.
- A listed switch on half of the groups or fewer, or on just two, is a leaf, and its good cables can
  be called extra. A real leaf with strays to most of the groups is taken for a shared switch.
- Three leaves in a ring and a listed spine are a mesh of four, so the spine stays a leaf.
- Shared switches are found by standing out from the other listed ones. They can be missed if
  they're a large part of the list, or in a small hall that has faults too. Where the groups are
  leaves alone, so can one that's on just some of them, or beside another that has more cables.

### References
- A reference's own faults become the pattern, and so does a stray to it from another group. Good
  groups are then told to copy the fault, and there's no warning unless they have a majority.
- A damaged group can match a smaller design, as a pod with a dead leaf does one that was built with
  a leaf fewer. It's then stacked with that, and the leaf is only counted under "Not compared".
- A hall with no majority is more easily divided wrongly, and references don't help to divide it.
  So see that each reference's line in the report has the switches that you checked.

### Ignored switches
- A management switch or a tester that's named or cabled like a group's own can be refused, mostly
  where its group lacks a switch anyway. Delete its rows instead.
- A group's own switch can get through if it has a fault and its name is of another form than the
  others', or if the hall is divided wrongly even with it. Its cables can then be called missing.

### The cable list
- Two ditto marks (`"`) in a notes column are read as one quoted cell. They silently swallow the
  rows after the first, up to the second.

### Speed
- A hall of 131,072 cables takes a second or two, or five to ten with a hundred faults. A listed
  spine adds a few seconds, and dozens of them can add twenty.
- Each exception is compared with each pattern. So in that large hall, two designs add a second or
  two, and 32 patterns with 31 exceptions add over twenty.
- Ignoring a switch that could be a group's own takes up to twice as long.
- A small hall in which dozens of cables are wrong can take minutes.
- Uneven numbers of customers' devices on the leaves are slow too. One such hall took 28 seconds on
  797 cables.
