# Reviews

## 2027-01-09, at bdb6e1c

Four bugs were found, all in how a hall is divided into groups. None loses a cable or stops the
program, and `--ignore` does what its ticket asks.

### What was tried
- 30,000 small halls, damaged or random, with and without `--ignore` and `--reference`. None
  panicked. Each report gave back its cable list, and equalled the one for shuffled files with the
  ignored rows deleted. Each picture was well-formed XML, and two were looked at in a browser.
- Over 30,000 regular halls with one or two faults, 11,000 draws of halls with two designs, and
  1,500 with a reference and a cable unplugged in most pods, each against its known answer.
- Halls of up to 136,192 cables, with swaps, dead switches, rings, management switches and wrong
  customer lists. None took over 6 seconds.
- Files with a byte-order mark, other line ends or encodings, a cut-off row or their content twice;
  pipes; the report as input; odd names; and `--svg` through a link to an input, or a full disk.

### Bugs, worst first
The inputs use these shell functions, in an empty folder, with the built program as `fabric`.

    new() { echo from,to > c.csv; : > l.txt; }
    cables() { for a in $1; do for b in $2; do echo "$a,$b"; done; done >> c.csv; }
    leaves() { printf '%s\n' $1 >> l.txt; cables "$1" "$2"; }
    spines() { seq -f spine%g $1; }
    pods() {  # first, last, leaves, aggs, spines
      for p in $(seq $1 $2); do
        leaves "$(seq -f p$p-leaf%g $3)" "$(seq -f p$p-agg%g $4)"
        cables "$(seq -f p$p-agg%g $4)" "$(spines $5)"
      done
    }
    unplug() { sed -i "/^$1,$2\$/d" c.csv; }

**1. Leaves that are straight on the spines hide a miscabled pod, and get good cables called extra.**

    new; pods 1 8 4 2 4; leaves "$(seq -f edge%g 8)" "$(spines 4)"
    unplug p3-agg1 spine1; cables p3-agg1 spine2
    fabric c.csv l.txt
    fabric c.csv l.txt --reference p1-leaf1 --reference edge1

- Right: pod 3 is an exception, with `p3-agg1 -- spine1` missing and `p3-agg1 -- spine2` extra, as
  it is with seven edge leaves. SPEC.md stacks a group only when its wiring matches (rule 2), and
  NOTES.md says that a cable to another spine is another wiring.
- Seen: pod 3 is stacked with the good pods. The spines and the edge leaves are one group, with "6
  extra switches, 80 extra cables", among them the pods' good uplinks. It's 80 with no cable moved
  too. With the references it says "All 9 groups match the 2 patterns", and gives no warning.
- It also happens with 4 pods and 4 such leaves, and with 16 and 16. README.md only warns that
  border leaves on the cores become an exception.

**2. Two half-size groups are taken for one, so a faultless hall gets repairs.**

    new; pods 1 7 4 2 2; pods 8 10 2 1 2
    fabric c.csv l.txt --reference p1-leaf1 --reference p10-leaf1
    fabric c.csv l.txt --reference p1-leaf1 --reference p8-leaf1

- Right: "All 10 groups match the 2 patterns." Pods 8, 9 and 10 are wired alike (rule 3), and
  README.md offers references for just this: pods that were built smaller on purpose.
- Seen: 9 groups, of which one is pods 8 and 9, though no cable joins them. The first run calls four
  cables between those pods missing, such as `p8-agg1 -- p9-leaf1`. The second makes the two pods a
  pattern, and says that pod 10 has "3 switches missing, 4 cables missing".
- It also happens with pods of 8 leaves and 4 aggs beside pods of 4 and 2, and with three single
  leaves beside six pairs. README.md warns of halls with no majority, but each of these has one.

**3. In a hall of two designs, one unplugged cable isn't named, and five good ones are called
extra.**

    new; pods 1 4 2 2 2; pods 5 7 2 4 2; unplug p7-leaf2 p7-agg1
    fabric c.csv l.txt --reference p1-leaf1 --reference p5-leaf1

- Right: "Exception to pattern 2: 1 cable missing", `p7-agg1 -- p7-leaf2`. That's the pattern with
  the fewest departures, and before the cable is unplugged all 7 groups match.
- Seen: "Exception to pattern 1: 1 extra switch, 5 extra cables". They're all of p7-agg4's cables,
  and p7-agg1's last downlink. p7-agg1 is in no group, and the hall has 4 tiers.
- It also happens with 12 pods. It isn't among README.md's cases in which one fault is enough.

**4. Two unplugged cables on one leaf of a pair get cables that are there called missing.**

    new; leaves "$(seq -f leaf%g 64)" "$(spines 2)"
    for i in $(seq 1 2 63); do cables leaf$i leaf$((i + 1)); done
    unplug leaf17 leaf18; unplug leaf18 spine2
    fabric c.csv l.txt

- Right: 32 groups, and one exception with those two cables missing. Rule 5 says "I'm never sent to
  add a cable that's there", and no leaf is dead.
- Seen: 33 groups. leaf17 and leaf18 each lack a switch, and 7 cables are called missing. Three of
  those, from an absent `[leaf2]` to a spine, are the other leaf's uplinks, which are there.
- README.md allows for this in "a small or badly damaged hall". This one is neither.

### For the owner to decide
These follow the ticket, or are gaps that README.md or NOTES.md names. Each was seen, and could hurt.

Wrong repairs:
- **Ignoring a leaf in each of two pairs invents a cable.** With 8 pairs that have two cables each,
  `--ignore leaf4 --ignore leaf9` gives `missing leaf3 -- leaf10 (x2)`. Deleting the rows from both
  files does the same, but from the cable list alone it doesn't. README.md warns only of `[name]`
  and "(another group)", and its advice to look in the last section won't find this cable. Should an
  ignored leaf keep two part-groups apart, as a dead one does?
- Ignoring one agg calls all 8 of its cables missing, under another switch's name in brackets, and
  in a ring its neighbor becomes an exception too. That's the open question in NOTES.md.
- With 8 pairs that have one cable each, the two strays `leaf3,leaf8` and `leaf4,leaf7` get all of
  leaf7's and leaf8's uplinks called extra.
- A stray from a leaf to a lone core on half of the spines gets the core's good cables called extra.
- A reference that lacks a cable gets that cable called extra in the good pods. There's no warning
  if other faults have cost them their majority.

Faults that go unnamed, under "All … groups match":
- A spine with no cables left leaves no trace. A missing cable from a spine to a core only changes a
  count.
- A pod with both aggs dead, or all of its leaves, is only counted under "Not compared". So is a
  dead leaf whose pod then matches a smaller reference.
- A ring of six pods that's cabled as two rings of three says "All 2 groups match the pattern."

Others:
- A management switch that isn't ignored, or a second hall in the list, gives variants and names no
  fault. Nothing in the output suggests `--ignore`, or running the halls apart.
- A hall of 196 cables with 60 of them moved took 24 seconds.
