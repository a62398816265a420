// Sees whether ignoring has left a gap in a group. The hall that's left can't show that: the gap
// looks like a fault there, and its cables would be called missing though they're in place. So the
// hall is examined again, with those ignored switches put back that could be a group's own.
import ./departures
import ./finding { Finding }
import ./hall { Hall, Switch }
import ./ignoring { Ignored }
import ./naming
import ./search
import ./stacks { Stack }
import ./tiers as tier_rules { width }
import ./unlisted { look }
import ./wiring { Survey }

// Names an ignored switch that leaves a group short of a switch that others have, or of a ring's
// cable. `found` is what was found in `rest`, the hall that's left.
pub fn culprit(rest: Hall, found: Finding, ignored: Ignored) -> Text? {
  if ignored.rows.cables.is_empty() { return none }

  // Here every switch has its number in the whole list.
  full =
    Hall(named_cables(rest) + named_cables(ignored.rows), customers(rest) + customers(ignored.rows))
  numbers = Map.of(full.switches(), at => (copy full.names[at], at))
  left = renumbered(found.survey, rest.names.map(name => numbers[name]), full.names.size)
  all = ignored.names.map(name => numbers[name])
  suspects = Set.of(possible_members(full, left, all))
  if suspects.is_empty() { return none }

  whole = full.built_without(all.filter(switch => not suspects.has(switch)))
  cut = Cut(whole, suspects, left, found.references.flat_map(group => left.groups[group]))
  full.names[try (cut.short_group() else cut.unlike_group() else cut.broken_ring())]
}

fn named_cables(hall: Hall) -> List<(Text, Text)> {
  hall.cables.map(cable => (copy hall.names[cable.low], copy hall.names[cable.high]))
}

fn customers(hall: Hall) -> List<Text> { hall.customer_facing.map(leaf => copy hall.names[leaf]) }

fn renumbered(survey: Survey, numbers: [Switch], size: Int) -> Survey {
  var tiers = List.filled(size, tier_rules.unreached)
  for switch, tier in survey.tiers { tiers[numbers[switch]] = tier }
  Survey(tiers, survey.groups.map(group => group.map(switch => numbers[switch])))
}

// The ignored switches that are like one that's left, and that the groups don't share. Any other,
// such as a management switch, would only hide the groups or slow the search.
fn possible_members(full: Hall, left: Survey, ignored: [Switch]) -> List<Switch> {
  peers = full.switches().filter(switch => left.tiers[switch] != tier_rules.unreached)
  forms = naming.forms(full, peers)
  looks = Set.of(peers.map(switch => look(full, switch)))

  // If the groups aren't named alike, another form of name says nothing.
  group_forms = naming.forms(full, left.group_of.keys())
  are_named_alike = left.groups.any(group => group.size >= group_forms.size)
  listed = Set.of(full.customer_facing)
  ignored.filter(switch => {
    if full.far_ends[switch].is_empty() { return false }

    is_named_so = forms.has(naming.form(full, switch))
    leaves = full.neighbors(switch).filter(far => listed.has(far))
    is_across = spans_groups(left, leaves)
    is_on_most = 2 * leaves.size > listed.size
    is_shared = (is_across and is_on_most)
      or (left.is_shared(full, switch) and (is_across or leaves.is_empty()))

    // A leaf of a mesh reaches most groups too, and a leaf of a ring reaches two.
    if is_shared { return is_named_so and listed.has(switch) }
    if (is_across or is_on_most) and not listed.has(switch) { return is_named_so }
    is_named_so or looks.has(look(full, switch)) or not are_named_alike
  })
}

// Whether the leaves are in several groups, beyond what one stray would explain.
fn spans_groups(survey: Survey, leaves: [Switch]) -> Bool {
  homes = leaves.filter_map(leaf => survey.group_of.get(leaf))
  most = homes.group_by(home => home).map((_, own) => own.size).max() else return false
  homes.size - most >= min(most, 2)
}

// What ignoring keeps of a group, and what it takes. A group is gone if no leaf can reach the rest.
data Share { kept: List<Switch>, taken: List<Switch>, is_gone: Bool }

// The whole hall's groups, and what ignoring does to each.
type Cut {
  whole: Hall,
  rest: Hall,
  survey: Survey,
  stacks: List<Stack>,
  shares: List<Share>,
  // The groups that are known to be right: the majority's, and the references.
  models: List<Int>,
}

fn Cut.new(whole: Hall, ignored: Set<Switch>, left: Survey, references: [Switch]) -> Cut {
  survey = search.examine(whole).survey
  shares = survey.groups.map(group => {
    kept = group.filter(switch => not ignored.has(switch))
    is_gone = kept.all(switch => left.tiers[switch] == tier_rules.unreached)
    Share { kept, taken: group.filter(switch => ignored.has(switch)), is_gone }
  })

  all = stacks.collect(whole, survey)
  var models = references.filter_map(switch => survey.group_of.get(switch))
  if stacks.majority(all) is some(at) { models += all[at].members.map(member => member.group) }
  Cut { whole, rest: whole.unplugged(ignored.keys()), survey, stacks: all, shares, models }
}

fn Cut.tiers(self, switches: [Switch]) -> List<Int> { @survey.tiers_of(switches).sorted() }

// Looks for a group that has more taken from a tier than another has, and is left with fewer there
// than that one, and than it's meant to have. So an extra switch can be ignored.
fn Cut.short_group(self) -> Switch? {
  others = @shares
    .filter(share => not share.is_gone)
    .group_by(share => (@tiers(share.kept), @tiers(share.taken)))
  designs = Set.of(@models.map(model => @tiers(@survey.groups[model]))).keys()
  for stack in @stacks {
    for member in stack.members {
      own = @shares[member.group]
      if own.is_gone or own.taken.is_empty() { continue }

      // Three that are wired alike are a design, though they have no majority.
      (kept, taken) = (@tiers(own.kept), @tiers(own.taken))
      wanted = taken.filter(tier => {
        designs.is_empty()
          or stack.members.size >= 3
          or designs.any(design => width(kept, tier) < width(design, tier))
      })

      for (their_kept, their_taken), alike in others {
        if wanted.any(
          tier => width(taken, tier) > width(their_taken, tier)
            and width(kept, tier) < width(their_kept, tier)
        ) {
          return @most_missed(own, alike[0])
        }
      }
    }
  }

  none
}

// Looks for a group that has as many taken as a model has, but not the same ones.
fn Cut.unlike_group(self) -> Switch? {
  at = try @models.first_where(
    model => not @shares[model].is_gone and not @shares[model].taken.is_empty()
  )
  model = @shares[at]
  before = @survey.wiring(@whole, @survey.groups[at])
  after = @survey.wiring(@rest, model.kept)
  for group, own in @shares {
    if own.is_gone
        or @tiers(own.taken) != @tiers(model.taken)
        or @tiers(own.kept) != @tiers(model.kept) {
      continue
    }

    departed = departures.find(@whole, @survey, before, @survey.groups[group]).count()
    if departures.find(@rest, @survey, after, own.kept).count() > departed {
      return @most_missed(own, model)
    }
  }

  none
}

// The switch that would bring the group closest to the other one, if it were put back.
fn Cut.most_missed(self, own: Share, other: Share) -> Switch {
  wiring = @survey.wiring(@rest, other.kept)
  own.taken.min_by(switch => {
    departures.find(@whole, @survey, wiring, copy own.kept + [switch]).missing.size
  }) else panic("some are taken")
}

// Looks for a group that's gone from a ring, in which most groups have cables to two others.
fn Cut.broken_ring(self) -> Switch? {
  on_ring = @survey.groups.count(group => {
    Set.of(
      group.flat_map(switch => @whole.far_ends[switch].filter_map(far => @survey.group_of.get(far)))
    ).count(other => other != @survey.group_of[group[0]]) >= 2
  })

  if 2 * on_ring <= @survey.groups.size { return none }

  @shares.filter(share => share.is_gone).flat_map(share => share.taken).first_where(switch => {
    @whole.far_ends[switch].any(
      far => @survey.group_of.get(far) is some(group) and not @shares[group].is_gone
    )
  })
}
