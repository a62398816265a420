// These tests run the real main on a simulated machine.
import server/scenarios { CommandResult, read_file, run_command, write_file }
import ./blueprints { Blueprint, is_hidden_by_a_ring }
import ./samples { Sample, pairs, ring_of_pods, small_pods }

const cables = "from,to\na,s\na,t\nb,s\nb,t\nc,s\nc,s\n"

fn with_tool(scene: fn()) {
  files = [
    ("cables", cables),
    ("customers", "a\nb\nc\n"),
    ("managed", "{cables}a,m2\nm10,b\nc,m2\nd,m2\npdu,m10\n"),
    ("short", "from,to\na,s\nb\n"),
    ("with_dead", "a\nb\nc\nd\n"),
    ("odd_cables", "from,to\ncaf\u{e9} 1,s\n-b,s\n"),
    ("odd_customers", "caf\u{e9} 1\n-b\n"),
  ]
  scenarios.run(main, autostart: false, files: files.map(x => (x.0, x.1.bytes)), scene)
}

const expected_report = """
  6 cables, 5 switches, 2 tiers, 3 groups
  2 groups match the pattern, and 1 departs from it.

  Exception: 1 cable missing, 1 extra cable
    group 3: c
    missing c -- t
    extra c -- s

  Pattern: 2 groups
    group 1: a
    group 2: b
    a -- s
    a -- t

  Switches in no group
    tier 2: s t

  """

test "the report is printed" with scenarios {
  with_tool(() => {
    expect run_command("cables customers") == CommandResult { stdout: expected_report }
  })
}

test "a file that's invalid or missing is named" with scenarios {
  with_tool(() => {
    expect run_command("short customers") == CommandResult {
      exit_code: 1,
      stderr: "fabric: short: a row has a different number of cells than the header, on line 3\n",
    }

    expect run_command("cables x")
      == CommandResult { exit_code: 2, stderr: "fabric: \"x\": no such file or folder\n" }
    expect run_command("cables").exit_code == 2
  })
}

test "the columns may be in any order and case, and a loopback is a cable" with scenarios {
  with_tool(() => {
    write_file(
      "racks",
      """
        label,To,From
        A1,spine,rack 1
        A2,rack 2,spine
        A3,spine,"rack 10"
        A4,rack 2,rack 2

        """,
    )
    write_file("listed", "rack 10\nrack 2\nrack 1\n")
    stdout = """
      4 cables, 4 switches, 2 tiers, 3 groups
      2 groups match the pattern, and 1 departs from it.

      Exception: 1 extra cable
        group 2: "rack 2"
        extra "rack 2" -- "rack 2"

      Pattern: 2 groups
        group 1: "rack 1"
        group 3: "rack 10"
        "rack 1" -- spine

      Switches in no group
        tier 2: spine

      """
    expect run_command("racks listed") == CommandResult { stdout }
  })
}

test "a cable with a blank end is refused" with scenarios {
  with_tool(() => {
    write_file("blank", "from,to\nleaf1,spine1\nleaf2, \n")
    write_file("listed", "leaf1\nleaf2\n")
    expect run_command("blank listed")
      == CommandResult { exit_code: 1, stderr: "fabric: blank: line 3: a switch has no name\n" }
  })
}

test "the picture is saved beside the report, or printed in its place" with scenarios {
  with_tool(() => {
    expect run_command("cables customers --svg hall.svg")
      == CommandResult { stdout: expected_report }
    saved = read_file("hall.svg") else panic("it was saved")
    expect saved.starts_with("<svg") and saved.ends_with("</svg>\n")
    expect run_command("cables customers --svg -") == CommandResult { stdout: saved }
  })
}

test "the picture never overwrites an input" with scenarios {
  with_tool(() => {
    expect run_command("cables customers --svg ./cables")
      == CommandResult { exit_code: 2, stderr: "fabric: --svg would overwrite cables\n" }
    expect run_command("cables customers --svg customers").exit_code == 2
    expect read_file("cables") == cables
  })
}

test "a picture that can't be saved is a failure" with scenarios {
  with_tool(() => {
    expect run_command("cables customers --svg no/such.svg").exit_code == 3
  })
}

test "references may be named in any order, and more than once" with scenarios {
  with_tool(() => {
    stdout = expected_report.replace("from it.\n", "from it.\nReference: group 1, group 2\n")
    for arguments in [
      "cables customers --reference a --reference b",
      "--reference b cables --reference=a customers --reference b",
    ] {
      expect run_command(arguments) == CommandResult { stdout }
    }
  })
}

test "a reference's name is read as those in the files are" with scenarios {
  with_tool(() => {
    for (written, group) in [("' cafe\u{301}\u{200b} 1\u{a0}'", 2), ("-b", 1)] {
      result = run_command("odd_cables odd_customers --reference {written}")
      expect result.stdout.contains("\nReference: group {group}\n")
    }
  })
}

test "a switch that can't name a reference is refused, and nothing is written" with scenarios {
  with_tool(() => {
    for (written, message) in [
      ("A", "A: the switch is in neither file"),
      ("''", `"": the switch is in neither file`),
      ("a\u{1b}", `a\x1b: the switch is in neither file`),
      ("d", "d: the switch has no cables"),
      ("s", "s: the switch is in no group"),
    ] {
      for out in ["hall.svg", "-"] {
        expect run_command("cables with_dead --reference a --reference {written} --svg {out}")
          == CommandResult { exit_code: 2, stderr: "fabric: --reference {message}\n" }
      }
    }

    expect read_file("hall.svg") is none
  })
}

test "switches may be ignored in any order, more than once, and with a reference" with scenarios {
  with_tool(() => {
    stdout = expected_report.replace(
      "it.\n",
      "it.\nReference: group 1\nIgnored: m2 m10 (5 cables)\n",
    ) + "\nCables of ignored switches\n  a -- m2\n  b -- m10\n  c -- m2\n  d -- m2\n  m10 -- pdu\n"
    for arguments in [
      "managed customers --ignore m2 --ignore m10 --reference a",
      "--ignore m10 managed --reference a --ignore=m2 customers --ignore m10",
    ] {
      expect run_command("{arguments} --svg hall.svg") == CommandResult { stdout }
      saved = read_file("hall.svg") else panic("it was saved")
      expect saved.contains(">Ignored: m2 m10 (5 cables)<")
    }
  })
}

test "an ignored switch's name is read as those in the files are" with scenarios {
  with_tool(() => {
    for (written, shown) in [("' cafe\u{301}\u{200b} 1\u{a0}'", "\"caf\u{e9} 1\""), ("-b", "-b")] {
      result = run_command("odd_cables odd_customers --ignore {written}")
      expect result.stdout.contains("\nIgnored: {shown} (1 cable)\n")
    }
  })
}

test "an unknown name or an ignored reference is refused, and nothing is written" with scenarios {
  with_tool(() => {
    for (arguments, message) in [
      ("--ignore m9", "--ignore m9: the switch is in neither file"),
      ("--ignore ''", `--ignore "": the switch is in neither file`),
      ("--reference x --ignore M2", "--ignore M2: the switch is in neither file"),
      ("--reference x", "--reference x: the switch is in neither file"),
      ("--reference m2", "--reference m2: the switch is in no group"),
      ("--reference a --ignore a", "--reference a: the switch is in no group"),
      ("--reference d --ignore d", "--reference d: the switch is in no group"),
      ("--reference d", "--reference d: the switch has no cables"),
      ("--reference pdu", "--reference pdu: the switch has no cables"),
    ] {
      for out in ["hall.svg", "-"] {
        expect run_command("managed with_dead --ignore m2 --ignore m10 {arguments} --svg {out}")
          == CommandResult { exit_code: 2, stderr: "fabric: {message}\n" }
      }
    }

    expect read_file("hall.svg") is none
  })
}

fn write_hall(sample: Sample) {
  rows = sample.cables.map(((a, b)) => Text("{a},{b}\n")).join("")
  write_file("cables", "from,to\n{rows}")
  write_file("customers", sample.customer_facing.join("\n"))
}

fn expect_refused(sample: Sample, arguments: Str, name: Str) {
  write_hall(sample)
  for out in ["hall.svg", "-"] {
    expect run_command("cables customers {arguments} --svg {out}") == CommandResult {
      exit_code: 2,
      stderr: "fabric: --ignore {name}: the switch is part of a group\n",
    }
  }

  expect read_file("hall.svg") is none
}

test "ignoring a group's own switch is refused, and nothing is written" with scenarios {
  with_tool(() => {
    expect_refused(small_pods(4, 3), "--ignore p2-agg1", "p2-agg1")
    expect_refused(ring_of_pods(5), "--ignore p2-a1", "p2-a1")

    managed = small_pods(4, 3).managed_by("mgmt1")
    expect_refused(managed, "--ignore mgmt1 --ignore p2-leaf3 --reference p2-leaf1", "p2-leaf3")

    expect_refused(pairs(8, cables: 2), "--ignore leaf4 --ignore leaf9", "leaf4")
  })
}

// Whether a user who knows the plan would say that ignoring these leaves some group short.
fn leaves_a_gap(plan: Blueprint, is_ring: Bool, all: [Text], names: [Text]) -> Bool {
  kept = List.filled_by(plan.count, at => {
    all.count(name => name.starts_with("g{at + 1}-") and not names.has(name))
  })

  kept.any(own => if own == 0 { is_ring } else { kept.any(other => other > own) })
}

// Two picks can't touch all of three groups. A management switch may be ignored as well.
test "whatever is ignored in a sound hall, the run is refused or calls for no repair" (
  plan: Blueprint,
  wants_ring: Bool,
  is_managed: Bool,
  picks: [u8; 2],
) with scenarios {
  is_ring = wants_ring and not is_hidden_by_a_ring(plan.unit)
  sample = if is_ring { plan.in_a_ring() } else { plan.built() }
  all = sample.hall().names
  own = all.filter(name => name.starts_with("g"))
  names = picks.map(pick => copy own[pick % own.size])
  with_tool(() => {
    write_hall(if is_managed { sample.managed_by("mgmt") } else { sample })
    more = if is_managed { " --ignore mgmt" } else { "" }
    result = run_command("cables customers --ignore {names[0]} --ignore {names[1]}{more}")
    if leaves_a_gap(plan, is_ring, all, names) {
      expect result.exit_code == 2 and result.stdout == ""
      expect names.any(
        name => result.stderr == "fabric: --ignore {name}: the switch is part of a group\n"
      )
    } else {
      expect result.exit_code == 0 and not result.stdout.contains("Exception")
    }
  })
}
