# Reviews

## 2027-01-09, at bdb6e1c

Four bugs were found, all in how a hall is divided into groups. None loses a cable or stops the
program, and `--ignore` does what its ticket asks.

### What was tried
- 30,000 small halls, damaged or random, with and without `--ignore` and `--reference`. None
  panicked. Each report gave back its cable list, and equalled the one for shuffled files with the
  ignored rows deleted. Each picture was well-formed XML, and two were looked at in a browser.
- Over 30,000 regular halls with one or two faults, 11,000 draws of halls with two designs, and
  1,500 with a reference and a cable unplugged in most pods, each against its known answer.
- Halls of up to 136,192 cables, with swaps, dead switches, rings, management switches and wrong
  customer lists. None took over 6 seconds.
- Files with a byte-order mark, other line ends or encodings, a cut-off row or their content twice;
  pipes; the report as input; odd names; and `--svg` through a link to an input, or a full disk.

### Bugs, worst first
The inputs use these shell functions, in an empty folder, with the built program as `fabric`.

    new() { echo from,to > c.csv; : > l.txt; }
    cables() { for a in $1; do for b in $2; do echo "$a,$b"; done; done >> c.csv; }
    leaves() { printf '%s\n' $1 >> l.txt; cables "$1" "$2"; }
    spines() { seq -f spine%g $1; }
    pods() {  # first, last, leaves, aggs, spines
      for p in $(seq $1 $2); do
        leaves "$(seq -f p$p-leaf%g $3)" "$(seq -f p$p-agg%g $4)"
        cables "$(seq -f p$p-agg%g $4)" "$(spines $5)"
      done
    }
    unplug() { sed -i "/^$1,$2\$/d" c.csv; }

**1. Leaves that are straight on the spines hide a miscabled pod, and get good cables called extra.**

    new; pods 1 8 4 2 4; leaves "$(seq -f edge%g 8)" "$(spines 4)"
    unplug p3-agg1 spine1; cables p3-agg1 spine2
    fabric c.csv l.txt
    fabric c.csv l.txt --reference p1-leaf1 --reference edge1

- Right: pod 3 is an exception, with `p3-agg1 -- spine1` missing and `p3-agg1 -- spine2` extra, as
  it is with seven edge leaves. SPEC.md stacks a group only when its wiring matches (rule 2), and
  NOTES.md says that a cable to another spine is another wiring.
- Seen: pod 3 is stacked with the good pods. The spines and the edge leaves are one group, with "6
  extra switches, 80 extra cables", among them the pods' good uplinks. It's 80 with no cable moved
  too. With the references it says "All 9 groups match the 2 patterns", and gives no warning.
- It also happens with 4 pods and 4 such leaves, and with 16 and 16. README.md only warns that
  border leaves on the cores become an exception.

**2. Two half-size groups are taken for one, so a faultless hall gets repairs.**

    new; pods 1 7 4 2 2; pods 8 10 2 1 2
    fabric c.csv l.txt --reference p1-leaf1 --reference p10-leaf1
    fabric c.csv l.txt --reference p1-leaf1 --reference p8-leaf1

- Right: "All 10 groups match the 2 patterns." Pods 8, 9 and 10 are wired alike (rule 3), and
  README.md offers references for just this: pods that were built smaller on purpose.
- Seen: 9 groups, of which one is pods 8 and 9, though no cable joins them. The first run calls four
  cables between those pods missing, such as `p8-agg1 -- p9-leaf1`. The second makes the two pods a
  pattern, and says that pod 10 has "3 switches missing, 4 cables missing".
- It also happens with pods of 8 leaves and 4 aggs beside pods of 4 and 2, and with three single
  leaves beside six pairs. README.md warns of halls with no majority, but each of these has one.

**3. In a hall of two designs, one unplugged cable isn't named, and five good ones are called
extra.**

    new; pods 1 4 2 2 2; pods 5 7 2 4 2; unplug p7-leaf2 p7-agg1
    fabric c.csv l.txt --reference p1-leaf1 --reference p5-leaf1

- Right: "Exception to pattern 2: 1 cable missing", `p7-agg1 -- p7-leaf2`. That's the pattern with
  the fewest departures, and before the cable is unplugged all 7 groups match.
- Seen: "Exception to pattern 1: 1 extra switch, 5 extra cables". They're all of p7-agg4's cables,
  and p7-agg1's last downlink. p7-agg1 is in no group, and the hall has 4 tiers.
- It also happens with 12 pods. It isn't among README.md's cases in which one fault is enough.

**4. Two unplugged cables on one leaf of a pair get cables that are there called missing.**

    new; leaves "$(seq -f leaf%g 64)" "$(spines 2)"
    for i in $(seq 1 2 63); do cables leaf$i leaf$((i + 1)); done
    unplug leaf17 leaf18; unplug leaf18 spine2
    fabric c.csv l.txt

- Right: 32 groups, and one exception with those two cables missing. Rule 5 says "I'm never sent to
  add a cable that's there", and no leaf is dead.
- Seen: 33 groups. leaf17 and leaf18 each lack a switch, and 7 cables are called missing. Three of
  those, from an absent `[leaf2]` to a spine, are the other leaf's uplinks, which are there.
- README.md allows for this in "a small or badly damaged hall". This one is neither.

### For the owner to decide
These follow the ticket, or are gaps that README.md or NOTES.md names. Each was seen, and could hurt.

Wrong repairs:
- **Ignoring a leaf in each of two pairs invents a cable.** With 8 pairs that have two cables each,
  `--ignore leaf4 --ignore leaf9` gives `missing leaf3 -- leaf10 (x2)`. Deleting the rows from both
  files does the same, but from the cable list alone it doesn't. README.md warns only of `[name]`
  and "(another group)", and its advice to look in the last section won't find this cable. Should an
  ignored leaf keep two part-groups apart, as a dead one does?
- Ignoring one agg calls all 8 of its cables missing, under another switch's name in brackets, and
  in a ring its neighbor becomes an exception too. That's the open question in NOTES.md.
- With 8 pairs that have one cable each, the two strays `leaf3,leaf8` and `leaf4,leaf7` get all of
  leaf7's and leaf8's uplinks called extra.
- A stray from a leaf to a lone core on half of the spines gets the core's good cables called extra.
- A reference that lacks a cable gets that cable called extra in the good pods. There's no warning
  if other faults have cost them their majority.

Faults that go unnamed, under "All … groups match":
- A spine with no cables left leaves no trace. A missing cable from a spine to a core only changes a
  count.
- A pod with both aggs dead, or all of its leaves, is only counted under "Not compared". So is a
  dead leaf whose pod then matches a smaller reference.
- A ring of six pods that's cabled as two rings of three says "All 2 groups match the pattern."

Others:
- A management switch that isn't ignored, or a second hall in the list, gives variants and names no
  fault. Nothing in the output suggests `--ignore`, or running the halls apart.
- A hall of 196 cables with 60 of them moved took 24 seconds.

## 2027-01-09, a second look, at 1124a47

Five more bugs were found. Four are wrong answers, and one is minutes of work on an ordinary hall.
None loses a cable or stops the program. The code is the same as in the review above.

### What was tried
That review's halls were mostly leaves, aggs and spines, so this one added what else a hall holds.
- Pods with a firewall pair, probe or management switch of their own, a service switch that they all
  share, and customers' equipment on the leaves.
- About 80,000 draws with bundles of parallel cables and cables within each tier, against known
  answers: one fault, two of different kinds, or the same mistake in several pods. Loopbacks, moved
  bundles and mistakes in the customer list were among them.
- Rules 7 to 10 on 18 more designs, and rings, meshes, tori, chains of leaves and four-tier halls.
- Exports that are cut short, list cables from both ends or spell names two ways; quotes in the CSV;
  and odd options. Three more pictures were looked at in a browser, and nothing was wrong in them.

### Bugs, worst first
The inputs use the shell functions above, and this one, for pairs of leaves with two cables each.

    pairs() {
      leaves "$(seq -f leaf%g $((2 * $1)))" "$(spines 2)"
      for i in $(seq 1 2 $((2 * $1))); do cables "leaf$i leaf$i" leaf$((i + 1)); done
    }

**5. A switch that's cabled to one leaf in each pod hides the pattern, or gets its good cables called
extra.**

    new; pods 1 8 4 2 2; cables "$(seq -f p%g-leaf1 8)" clock
    fabric c.csv l.txt
    unplug p5-leaf1 clock
    fabric c.csv l.txt

- Right: "All 8 groups match the pattern", since the pods are wired alike (rule 3) and share `clock`
  as they do the spines. Then pod 5 is the one exception, with `p5-leaf1 -- clock` missing.
- Seen: the faultless hall has 32 groups and 16 variants, and an unplugged uplink isn't named. With
  the clock's cable unplugged, pod 1 has "1 extra switch, 1 cable missing, 7 extra cables". Those 7
  are all of the clock's good cables, and `p1-leaf1 -- (another group)` is called missing though
  p1-leaf1 has its cable (rule 5). Pod 5's missing cable doesn't name the clock.
- It also happens with 32 pods of 16 leaves. README.md only warns of a switch on every leaf.
  `--ignore clock` gets around it, but then the clock's cables aren't checked.

**6. Pods that each have their own switches on the aggs never match, and a reference has them all
recabled to its own.**

    new; pods 1 8 4 2 2
    for p in $(seq 8); do
      cables "p$p-agg1 p$p-agg2" "p$p-fw1 p$p-fw2"; cables p$p-fw1 p$p-fw2
    done
    fabric c.csv l.txt
    fabric c.csv l.txt --reference p1-leaf1

- Right: "All 8 groups match the pattern." The pods differ only in their names (rule 3), and each
  firewall pair is cabled to one pod alone. NOTES.md says that a group's own switches may have any
  names.
- Seen: "No wiring has a majority. There are 8 variants", and an unplugged cable isn't named. With
  the reference, each of the 7 other pods has 4 cables missing and 4 extra, such as `missing p2-agg1
  -- p1-fw1` and `extra p2-agg1 -- p2-fw1`. There's no warning.
- It also happens with one probe on one agg of each pod. A lone firewall that's cabled just like a
  leaf is fine.

**7. Among four pairs, two swapped cables are passed as good.**

    new; pairs 4; unplug leaf1 leaf2; unplug leaf3 leaf4; cables "leaf1 leaf3" "leaf2 leaf4"
    fabric c.csv l.txt
    fabric c.csv l.txt --reference leaf7

- One of leaf1's two cables to leaf2 now goes to leaf4, and one of leaf3's goes to leaf2.
- Right: four pairs, of which two are miswired (rule 2). That's two against two, so the first run
  shows variants. The second names the two missing cables and the two extra ones, as a hall of five
  pairs does with no reference.
- Seen: "All 8 groups match the pattern", both times. Each leaf is a group, with two cables to
  "(another group)". Before the swap it says "All 4 groups match the pattern."
- It also happens with three pairs. README.md says that a cable to "(another group)" matches
  wherever it leads, and that a broken ring goes unnoticed, but this hall is no ring and has no such
  cable by design. Among four pairs, one stray also makes 8 groups, and its far end isn't named.

**8. A pair's two cables, both plugged into the wrong leaf, get a good pair broken up.**

    new; pairs 32; unplug leaf13 leaf14; cables leaf13 "leaf23 leaf23"
    fabric c.csv l.txt

- Right: 32 groups, with `leaf13 -- leaf14 (x2)` missing and `leaf13 -- leaf23 (x2)` extra.
- Seen: 33 groups, and neither is named. leaf13 and leaf23 are taken for a pair, and the good cables
  `leaf23 -- leaf24 (x2)` are called extra. leaf14 and leaf24 each lack a switch, with 8 cables
  missing in all, though no leaf is dead and every uplink is there (rule 5).
- It also happens with 16 pairs. It may have bug 4's cause, but here good cables are to be pulled.

**9. Customers' equipment on the leaves makes a run take minutes.**

    new; pods 1 32 32 2 2; n=0
    for leaf in $(cat l.txt); do
      n=$((n + 1)); cables $leaf "$(seq -f $leaf-cpe%g $((n % 7 + 1)))"
    done
    time fabric c.csv l.txt

- Right: an answer in a second or two. The hall has 6,269 cables and no fault, and its leaves just
  have from one to seven customers each. With four on each leaf it takes under a second.
- Seen: 204 seconds, with no output meanwhile, to say that there are 7 variants. It's 78 seconds for
  16 such pods, and 25 for 8 pods of 16 leaves, which is 797 cables.
- README.md only warns of minutes for a small hall in which dozens of cables are wrong.

### For the owner to decide
These follow from README.md or NOTES.md. Each was seen, and could hurt.
- **A hall of two blocks under cores can't name any fault.** With 8 pods in each block, the groups
  are the two blocks. One unplugged cable gives "2 variants", though 15 of the 16 pods agree. A
  reference in a good pod of the faulty block then gets the other block's good cable called extra.
  Should pods be compared where the taller groups have no majority?
- A pod with none of its leaves in the customer list isn't checked. With half of the pods left out,
  it says "All 8 groups match the pattern", and only the count under "Not compared" shows it.
- If one leaf of a pair is unlisted and its cable to the other is unplugged, its uplinks are called
  missing, under a name in brackets, though they're there.
- Two ditto marks (`"`) typed in a notes column make one quoted cell, as CSV has it. The rows after
  the first, up to the second, are then dropped with no warning.
