// A customer list on trial. It may not be the one that the user gave. Many lists may be tried, so
// each gets a draft at once, and its slower outcome only if that's asked for.
import ./dead_leaves
import ./dividing
import ./finding { Finding, Verdict, is_sound }
import ./hall { Hall, Switch }
import ./judging
import ./shortcuts
import ./stacks { Stack }
import ./wiring { Survey }

// `draft` is what's found if the leaves are just those listed, before any shortcut is seen through.
pub type Trial { pub readonly hall: Hall, pub readonly draft: Finding }
  claim is_sound(@draft, @hall)

// Tries the hall with these switches added to its list.
pub fn Trial.new(hall: Hall, added: [Switch]) -> Trial {
  listed = hall.facing(hall.customer_facing + added)
  Trial { draft: with_ring_closed(listed, dividing.with_mending(listed)), hall: listed }
}

// What would be reported with this list, once the shortcuts are seen through.
pub fn Trial.outcome(self) -> Finding {
  claim is_sound(result, @hall)

  see_through_shortcuts(@hall, @draft)
}

// Judges the hall. A group with no live leaf gets its place in a ring, if fewer cables depart.
fn with_ring_closed(hall: Hall, divided: Survey) -> Finding {
  claim is_sound(result, hall)

  open = judge_with_dead_leaves(hall, divided)
  if hall.dead_leaves.is_empty() or open.between_groups.is_empty() { return open }

  closed = judge_with_dead_leaves(hall, dead_leaves.with_remains(hall, divided) else return open)
  :patterns([copies], _) = closed.verdict else return open
  if closed.beats(open) and copies.wiring.ring_ends() > 0 { closed } else { open }
}

// Dividing a hall goes by its cables, so it leaves the dead leaves out.
fn judge_with_dead_leaves(hall: Hall, divided: Survey) -> Finding {
  claim is_sound(result, hall)

  judging.judge(hall, dead_leaves.as_groups(hall, divided))
}

// Divides the hall again without the cables that seem to have pulled switches down, a tier at a
// time. Each new finding is still of the whole hall. It's kept if it has a pattern, even in a tie.
fn see_through_shortcuts(hall: Hall, take best: Finding) -> Finding {
  proved require is_sound(best, hall)
  claim is_sound(result, hall)

  var trusted = copy hall, tier = 2
  while tier <= (best.survey.tiers.max() else 0) and not best.is_faultless() {
    usual = usual_stack(best.verdict, tier) else break
    strays = shortcuts.suspects(trusted, best.survey, usual.wiring, tier)
    tier += 1
    if strays.is_empty() { continue }

    trimmed = trusted.without(strays)
    other = judge_with_dead_leaves(hall, dividing.with_mending(trimmed))
    if not other.has_pattern() or best.beats(other) { continue }
    best = other
    trusted = trimmed
  }

  best
}

// The pattern, or else the most common variant. Of those that tie, it's the narrowest in this tier.
fn usual_stack(verdict: Verdict, tier: Int) -> read Stack? {
  match verdict {
    :patterns(patterns, _) => patterns.first()
    :variants(variants) => {
      variants.min_by(stack => (-stack.members.size, stack.wiring.width(tier)))
    }
  }
}
