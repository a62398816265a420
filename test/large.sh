#!/bin/sh
# Runs the built program on a fat tree of 131,072 cables, in which two cables have been moved.
set -eu

awk 'BEGIN {
  print "from,to"
  for (pod = 1; pod <= 64; pod++) for (i = 1; i <= 32; i++) {
    print "pod" pod "-leaf" i > "customers.txt"
    for (j = 1; j <= 32; j++) {
      print "pod" pod "-leaf" i ",pod" pod "-agg" j
      print "pod" pod "-agg" i ",spine" ((i - 1) * 32 + j)
    }
  }
}' | sed -e 's/^pod3-leaf2,pod3-agg5$/pod3-leaf2,pod7-agg5/' \
  -e 's/^pod9-agg1,spine3$/pod9-agg1,spine40/' > cables.csv

"$PROGRAM" cables.csv customers.txt --svg hall.svg > report

cat > expected <<'END'
131,072 cables, 5,120 switches, 3 tiers, 64 groups
61 groups match the pattern, and 3 depart from it.
  missing pod3-agg5 -- pod3-leaf2
  extra pod3-leaf2 -- pod7-agg5
  extra pod7-agg5 -- pod3-leaf2
  missing pod9-agg1 -- spine3
  extra pod9-agg1 -- spine40
END
{ head -n 2 report; grep -E '^  (missing|extra) ' report; } | diff expected -
test "$(grep -c "class='card'" hall.svg)" = 4

# The same cables, listed backward and with their ends swapped, give the same output.
{ echo to,from; tail -n +2 cables.csv | sort -r; } > reordered.csv
"$PROGRAM" reordered.csv customers.txt --svg reordered.svg | cmp - report
cmp hall.svg reordered.svg

# Under two cores, a stray cable to one of them and a dead leaf add just their own cables.
{
  grep -v '^pod20-leaf1,' cables.csv
  awk 'BEGIN { for (i = 1; i <= 1024; i++) print "spine" i ",core1\nspine" i ",core2" }'
  echo pod12-leaf2,core1
} > cored.csv

"$PROGRAM" cored.csv customers.txt --svg cored.svg > report
test "$(head -n 1 report)" = "133,089 cables, 5,122 switches, 4 tiers, 64 groups"
grep -qx '  extra pod12-leaf2 -- core1' report
test "$(grep -c '^  extra ' report)" = $((3 + 1))
test "$(grep -c '^  missing ' report)" = $((2 + 32))

# There, a dead aggregation switch lacks all 64 of its cables, and one with no downlinks just 32.
grep -v -e 'pod30-agg4,' -e ',pod30-agg4$' -e ',pod40-agg6$' cored.csv > dead.csv
"$PROGRAM" dead.csv customers.txt --svg dead.svg > report
test "$(grep -c '^  extra ' report)" = $((3 + 1))
test "$(grep -c '^  missing ' report)" = $((2 + 32 + 64 + 32))
test "$(grep -c '^  missing pod40-agg6 -- pod40-leaf' report)" = 32

# With half of the leaves left out of the list and a spine in it, only the summary changes.
"$PROGRAM" cables.csv customers.txt > report
{ grep -v '[02468]$' customers.txt; echo spine1; } > mistaken.txt
"$PROGRAM" cables.csv mistaken.txt --svg mistaken.svg > mistaken
sed 3,4d mistaken | cmp - report
test "$(sed -n 3p mistaken)" = "Not compared, being in no group: 1 customer-facing switch."
test "$(sed -n 4p mistaken)" = \
  "Cabled as a leaf, but not in the customer list: $(grep '[02468]$' customers.txt | paste -sd ' ')"

# Ignoring two management switches on every leaf only adds a line and a section to the report.
{ cat cables.csv; sed 's/.*/&,mgmt1\nmgmt2,&/' customers.txt; } > managed.csv
"$PROGRAM" managed.csv customers.txt --ignore mgmt2 --ignore mgmt1 --svg managed.svg > managed
{
  sed '2a Ignored: mgmt1 mgmt2 (4,096 cables)' report
  printf '\nCables of ignored switches\n'
  for switch in mgmt1 mgmt2; do sed "s/^/  $switch -- /" customers.txt; done
} | cmp - managed
test "$(grep -c mgmt managed.svg)" = 1

# With 16 pods built smaller and an uplink missing in 40, two references give just those 40 cables.
grep -v -E -e '^pod(49|5.|6.)-leaf3[012],' \
  -e '^pod([12].|3[0-7]|5.|6[01])-agg2,spine33$' cables.csv > mixed.csv
grep -v -E '^pod(49|5.|6.)-leaf3[012]$' customers.txt > mixed.txt
"$PROGRAM" mixed.csv mixed.txt --reference pod64-agg1 --reference pod2-leaf1 --svg mixed.svg > report
test "$(sed -n 2p report)" = "21 groups match the 2 patterns, and 43 depart from them."
test "$(sed -n 3p report)" = "Reference: group 2, group 64"
test "$(grep -c '^Exception to pattern 2: 1 cable missing$' report)" = 12
test "$(grep -c '^  missing pod.*-agg2 -- spine33$' report)" = 40
test "$(grep -c '^  missing ' report)" = $((2 + 40))
test "$(grep -c '^  extra ' report)" = 3
test "$(grep -c "class='card'" mixed.svg)" = $((2 + 43))

# With firewalls in each pod, a clock and 512 edge leaves, the repairs are the same but for the two
# of those cables that are out.
{
  cat cables.csv
  awk 'BEGIN {
    for (pod = 1; pod <= 64; pod++) {
      p = "pod" pod
      if (pod != 50) print p "-leaf1,clock"
      if (pod != 60) print p "-fw1," p "-fw2"
      for (i = 1; i <= 2; i++) for (j = 1; j <= 2; j++) print p "-agg" i "," p "-fw" j
    }
    for (edge = 1; edge <= 512; edge++) for (i = 1; i <= 8; i++) print "edge" edge ",spine" i
  }'
} > fitted.csv
{ cat customers.txt; seq -f edge%g 512; } > fitted.txt
"$PROGRAM" fitted.csv fitted.txt --svg fitted.svg > report
{
  echo "135,550 cables, 5,761 switches, 3 tiers, 64 groups"
  echo "59 groups match the pattern, and 5 depart from it."
  tail -n +3 expected
  echo "  missing pod50-leaf1 -- clock"
  echo "  missing pod60-fw1 -- pod60-fw2"
} > fitted
{ head -n 2 report; grep -E '^  (missing|extra) ' report; } | diff fitted -
test "$(sed -n 3p report)" = \
  "Not compared, being in no group: 4,096 cables and 512 customer-facing switches."

# Ignoring one pod's own switch is refused there, beside the management switches.
code=0
"$PROGRAM" managed.csv customers.txt --ignore mgmt1 --ignore mgmt2 --ignore pod20-agg7 \
  > report 2> error || code=$?
test "$code" = 2
test ! -s report
test "$(cat error)" = "fabric: --ignore pod20-agg7: the switch is part of a group"
