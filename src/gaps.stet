// Sees whether ignoring has left a gap in a group. The hall that was checked can't show that: the
// gap looks like a fault there, and its cables would be called missing though they're in place. So
// the hall is examined again, with those ignored switches put back that could be a group's own.
import ./departures
import ./finding { Finding }
import ./hall { Hall, Switch }
import ./ignoring { Ignored }
import ./naming
import ./search
import ./stacks { Stack }
import ./tiers as tier_rules { width }
import ./wiring { Survey }

// Refuses the run if there's a culprit.
pub fn refuse_any(checked: Hall, found: Finding, ignored: Ignored) {
  if culprit(checked, found, ignored) is some(name) {
    fail ignoring.Refused { name, problem: :grouped }
  }
}

// Names an ignored switch that leaves a group short of a switch that others have, or of a ring's
// cable. `found` is what was found in `checked`, the hall without the ignored switches.
fn culprit(checked: Hall, found: Finding, ignored: Ignored) -> Text? {
  if ignored.rows.cables.is_empty() { return none }

  files = Files(checked, found, ignored)
  suspects = Set.of(files.possible_members())
  if suspects.is_empty() { return none }

  removal = Removal(files, suspects)
  switch = removal.short_group() else removal.unlike_group() else removal.broken_ring()
  files.hall.names[try switch]
}

// All that the two files hold. From here on, each switch has the number that it has in this hall.
type Files {
  hall: Hall,
  ignored: List<Switch>,
  // The tiers and groups that were found without the ignored switches.
  checked: Survey,
  // The switches of the references' groups.
  references: List<Switch>,
}

fn Files.new(checked: Hall, found: Finding, ignored: Ignored) -> Files {
  hall = Hall(
    named_cables(checked) + named_cables(ignored.rows),
    customers(checked) + customers(ignored.rows),
  )

  numbers = Map.of(hall.switches(), at => (copy hall.names[at], at))
  survey = renumbered(found.survey, checked.names.map(name => numbers[name]), hall.names.size)
  references = found.references.flat_map(group => survey.groups[group])
  Files { hall, ignored: ignored.names.map(name => numbers[name]), checked: survey, references }
}

fn named_cables(hall: Hall) -> List<(Text, Text)> {
  hall.cables.map(cable => (copy hall.names[cable.low], copy hall.names[cable.high]))
}

fn customers(hall: Hall) -> List<Text> { hall.customer_facing.map(leaf => copy hall.names[leaf]) }

fn renumbered(survey: Survey, numbers: [Switch], size: Int) -> Survey {
  var tiers = List.filled(size, tier_rules.unreached)
  for switch, tier in survey.tiers { tiers[numbers[switch]] = tier }
  Survey(tiers, survey.groups.map(group => group.map(switch => numbers[switch])))
}

// Whether a leaf could reach the switch in the hall that was checked.
fn Files.was_reached(self, switch: Switch) -> Bool {
  @checked.tiers[switch] != tier_rules.unreached
}

// How an ignored switch is spread over the groups. A management switch is shared by them. One
// that's wide is on the leaves of several groups, or on most of the leaves, but isn't shared.
type Spread = shared | wide | local

// What it takes for an ignored switch to pass for a group's own.
type Evidence = nothing_will_do | its_name | its_name_or_look

// A leaf of a mesh reaches most groups too, and a leaf of a ring reaches two. So a switch that's in
// the customer list needs less.
table evidence_needed(spread: Spread, is_listed: Bool) -> Evidence {
  :shared | false => :nothing_will_do
  :shared | true  => :its_name
  :wide   | false => :its_name
  :wide   | true  => :its_name_or_look
  :local  | _     => :its_name_or_look
}

// The ignored switches that are like one that was checked, and that the groups don't share. Any
// other, such as a management switch, would only hide the groups or slow the search.
fn Files.possible_members(self) -> List<Switch> {
  peers = @hall.switches().filter(switch => @was_reached(switch))
  forms = naming.forms(@hall, peers)
  looks = Set.of(peers.map(switch => @hall.look(switch)))

  // If the groups aren't named alike, another form of name says nothing.
  group_forms = naming.forms(@hall, @checked.group_of.keys())
  are_named_alike = @checked.groups.any(group => group.size >= group_forms.size)

  listed = Set.of(@hall.customer_facing)
  cabled = @ignored.filter(switch => not @hall.far_ends[switch].is_empty())
  cabled.filter(switch => {
    is_named_so = forms.has(naming.form(@hall, switch))
    match evidence_needed(@spread_of(switch, listed), listed.has(switch)) {
      :nothing_will_do => false
      :its_name => is_named_so
      :its_name_or_look => is_named_so or looks.has(@hall.look(switch)) or not are_named_alike
    }
  })
}

fn Files.spread_of(self, switch: Switch, listed: Set<Switch>) -> Spread {
  leaves = @hall.neighbors(switch).filter(far => listed.has(far))
  if leaves.is_empty() {
    return if @checked.is_shared(@hall, switch) { :shared } else { :local }
  }

  is_on_most = 2 * leaves.size > listed.size
  if not spans_groups(@checked, leaves) {
    return if is_on_most { :wide } else { :local }
  }

  if is_on_most or @checked.is_shared(@hall, switch) { :shared } else { :wide }
}

// Whether the leaves are in several groups, beyond what one stray would explain.
fn spans_groups(survey: Survey, leaves: [Switch]) -> Bool {
  homes = leaves.filter_map(leaf => survey.group_of.get(leaf))
  most = homes.group_by(home => home).map((_, own) => own.size).max() else return false
  homes.size - most >= min(most, 2)
}

// Some of a group's switches, and their tiers in order.
data Portion { switches: List<Switch>, tiers: List<Int> }

fn Portion.new(survey: Survey, switches: [Switch]) -> Portion {
  Portion { switches, tiers: survey.tiers_of(switches).sorted() }
}

// What ignoring keeps of a group, and what it takes. A group is gone if no leaf can reach the rest.
data Share { kept: Portion, taken: Portion, is_gone: Bool }

// Whether the group is still there, and has lost something.
fn Share.is_dented(self) -> Bool { not @is_gone and not @taken.switches.is_empty() }

// Whether the group has more taken from this tier than the other has, and is left with fewer there.
fn Share.falls_behind(self, other: Share, tier: Int) -> Bool {
  width(@taken.tiers, tier) > width(other.taken.tiers, tier)
    and width(@kept.tiers, tier) < width(other.kept.tiers, tier)
}

// What taking the suspects out does to the groups that are found with them in.
type Removal {
  // The hall with the suspects put back, and the same hall with them unplugged again.
  before: Hall,
  after: Hall,
  // These are of the hall before, with a share for each group.
  survey: Survey,
  stacks: List<Stack>,
  shares: List<Share>,
  // The groups that are known to be right: the references, and the majority's.
  models: List<Int>,
}

fn Removal.new(files: Files, suspects: Set<Switch>) -> Removal {
  before = files.hall.built_without(files.ignored.filter(switch => not suspects.has(switch)))
  after = before.unplugged(suspects.keys())
  survey = search.examine(before).survey
  shares = survey.groups.map(group => {
    kept = group.filter(switch => not suspects.has(switch))
    Share {
      kept: Portion(survey, kept),
      taken: Portion(survey, group.filter(switch => suspects.has(switch))),
      is_gone: not kept.any(switch => files.was_reached(switch)),
    }
  })

  all = stacks.collect(before, survey)
  var models = files.references.filter_map(switch => survey.group_of.get(switch))
  if stacks.majority(all) is some(at) { models += all[at].members.map(member => member.group) }
  Removal { before, after, survey, stacks: all, shares, models }
}

// Looks for a group that falls behind another, in a tier where it's left with fewer switches than
// it's meant to have.
fn Removal.short_group(self) -> Switch? {
  // One group stands for all those with the same tiers kept and taken.
  others = @shares
    .filter(share => not share.is_gone)
    .group_by(share => (copy share.kept.tiers, copy share.taken.tiers))
    .map((_, alike) => alike[0])
  designs = Set.of(@models.map(model => @survey.tiers_of(@survey.groups[model]).sorted())).keys()
  for (group, copies) in @groups_with_copies() {
    own = @shares[group]
    if not own.is_dented() { continue }

    wanting = wanting_tiers(own, copies, designs)
    ahead = others.first_where(other => wanting.any(tier => own.falls_behind(other, tier)))
    if ahead is some(other) { return @most_missed(own, other) }
  }

  none
}

// Each group with the number that are wired like it, the most common first.
fn Removal.groups_with_copies(self) -> List<(Int, Int)> {
  @stacks.flat_map(stack => stack.members.map(member => (member.group, stack.members.size)))
}

// The tiers in which the group has lost a switch that it's meant to have, so an extra one can be
// ignored. Three groups that are wired alike are a design, though they have no majority.
fn wanting_tiers(own: Share, copies: Int, designs: [List<Int>]) -> List<Int> {
  if designs.is_empty() or copies >= 3 { return own.taken.tiers }

  own.taken.tiers.filter(tier => {
    designs.any(design => width(own.kept.tiers, tier) < width(design, tier))
  })
}

// Looks for a group that has as many taken as a model has, but not the same ones.
fn Removal.unlike_group(self) -> Switch? {
  at = try @models.first_where(model => @shares[model].is_dented())
  model = @shares[at]
  model_before = @survey.wiring(@before, @survey.groups[at])
  model_after = @survey.wiring(@after, model.kept.switches)
  for group, own in @shares {
    is_comparable = own.taken.tiers == model.taken.tiers and own.kept.tiers == model.kept.tiers
    if own.is_gone or not is_comparable { continue }

    departed = departures.find(@before, @survey, model_before, @survey.groups[group]).count()
    if departures.find(@after, @survey, model_after, own.kept.switches).count() > departed {
      return @most_missed(own, model)
    }
  }

  none
}

// The switch that would bring the group closest to the other one, if it were put back.
fn Removal.most_missed(self, own: Share, other: Share) -> Switch {
  wiring = @survey.wiring(@after, other.kept.switches)
  own.taken.switches.min_by(switch => {
    departures.find(@before, @survey, wiring, copy own.kept.switches + [switch]).missing.size
  }) else panic("some are taken")
}

// Looks for a group that's gone from a ring, in which most groups have cables to two others.
fn Removal.broken_ring(self) -> Switch? {
  on_ring = @survey.groups.count(group => {
    reached = @survey.groups_of(group.flat_map(switch => @before.far_ends[switch]))
    reached.count(other => other != @survey.group_of[group[0]]) >= 2
  })

  if 2 * on_ring <= @survey.groups.size { return none }

  gone = @shares.filter(share => share.is_gone).flat_map(share => share.taken.switches)
  gone.first_where(switch => {
    @survey.groups_of(@before.far_ends[switch]).any(group => not @shares[group].is_gone)
  })
}
