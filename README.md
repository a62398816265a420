# Switch Fabric Pattern Finder

Finds the tiers and repeated groups in a switching hall's cabling, draws the pattern once, and shows
the cables that depart from it.

    stet build -o tmp/fabric
    tmp/fabric examples/cables.csv examples/customers.txt --svg tmp/hall.svg

That saves the picture and prints a report, which begins:

    162 cables, 58 switches, 3 tiers, 9 groups
    6 groups match the pattern, and 3 depart from it.

    Exception: 1 cable missing, 1 extra cable
      group 3: row3-agg1 row3-agg2 row3-leaf1 row3-leaf2 row3-leaf3 row3-leaf4
      missing row3-agg1 -- spine2
      extra row3-agg1 -- spine3

- The first file is CSV, with a row for each cable and a header that names the columns `from` and
  `to`. Other columns are ignored. Repeat a row for parallel cables.
- The second file names the switches that face customers, one on each line.
- `--svg -` prints the picture in place of the report.
- It exits with 0 whatever it finds, 1 for a mistake in a file, 2 for a wrong command line or a file
  that can't be read, and 3 if it can't write.

## Reading the output

The picture draws one group on a card, with its copies stacked behind it and the switches that they
share above it. Each exception has a card of its own, with missing cables in dashed red and extra
ones in orange. If no wiring has a majority, each variant gets a stack, and nothing is called wrong.

The report is complete. It writes the pattern's cables with the first copy's names, and lists every
group's switches in the same order, so the third name in one group stands for the third in another.
`(x2)` counts parallel cables, and `[name]` is a switch of the pattern that an exception lacks.
A cable between two groups shows in the wiring of both, and is listed once under "Cables between
groups". Cables that touch no group, such as one between two spines, are listed but not compared.

## How sure it is

**Proved:**
- Given the stacks of groups, there's a pattern exactly when one stack has two or more groups and
  over half of them all. Otherwise every stack is a variant, and there are no exceptions.
- Given a group's cables, numbered by the pattern's places, the pattern less the missing cables and
  with the extra ones is exactly those cables, counting parallel ones. No cable is called missing
  where there are enough, or extra where there aren't too many.

**Checked on every run,** before anything is written: the cable list is rebuilt from the pattern,
copies, exceptions and other listed cables, and has to equal the input. The same check makes sure
that each stacked group has just its stack's wiring. If it failed, the program would stop.

**Only tested:** reading the files; finding the tiers and groups; that groups which are wired alike
share a stack, whatever their names; that the order of the input changes nothing; and turning the
checked result into the report and the picture. The tests rebuild the cable list from the report's
text too. They also draw regular halls of many shapes, and check that one stray cable or one dead
leaf gets no other cable called missing or extra. A hall of 131,072 cables takes a second or two.

Finding the groups, and which switch of an exception stands for which of the pattern's, are
searches. A small or badly damaged hall may be divided otherwise than its builders meant, or get a
longer list of departures than it needs. The output still gives back the cable list exactly.
Where a stray leaves two switches cabled alike, only their names can say which cable is the stray.

One stray cable can get good cables called extra if it runs from a group up to a core with few
downlinks: half of the spines or fewer for a lone core, or else no more than half as many as each
other core has. The cables are then just those of an extra switch in the group, and it's listed as one.
