// Looks much harder for a way that search.stet gave up on, within a limit on its work.
//
// Following the route that has got nearest wastes most of its tries on arms that don't matter. This
// search prefers whatever is new: it counts how often it has seen each pair of neighbors in each
// pair of places, and goes on from the arrangement with the rarest pair.
import ./draft { Draft, Sequence }
import ./errand { Errand, Shortfall, Verdict }
import ./layout { Layout, Place }
import ./sculpture { ArmId }
import ./span { Position }

// A unit of work is about as long as it takes to look at one hazard. The time is kept by counting
// them, so that a sculpture always gets the same plan.
const work_per_arm = 20
const work_per_stop = 20
const work_per_lead = 100
const work_per_pair = 10
const work_to_join = 100  // For each of the arm's hazards.

// Adds legs that carry out the errand if it finds a way, and otherwise adds none.
pub fn carry_out(edit draft: Draft, errand: Errand, edit work_left: Int) -> Verdict {
  if errand.is_walled_off(draft.layout) { return :no_way }

  // The nearest arms usually matter most, so more only join after a while, or at a dead end.
  patience = work_left / 4
  var group = List<Member>(), joining: List<ArmId> = [errand.arm]
  while work_left > 0 {
    group.append(joining.map(arm => Member.new(draft.layout, arm)))
    work_left -= work_to_join * joining.sum(arm => draft.layout.hazards[arm].size)

    var explorer = Explorer.new(draft.layout, errand, group)
    route = explorer.explore(patience, work_left)
    work_left -= explorer.work
    if route is some(steps) {
      draft.follow(steps)
      return :found
    }

    if explorer.leads.is_empty() and explorer.others.is_empty() { return :no_way }
    joining = explorer.others.keys()
  }

  :gave_up
}

// An arm that the search moves, and where it may stop before and after it's homed.
data Member {
  arm: ArmId,
  neighbors: List<ArmId>,
  rough_stops: List<Position>,
  homed_stops: List<Position>,
}

fn Member.new(layout: Layout, arm: ArmId) -> Member {
  range = layout.places[arm].range
  described = layout.sculpture.arms[arm]
  Member {
    arm,
    neighbors: Set.of(layout.hazards[arm].map(hazard => hazard.neighbor.arm)).keys(),
    rough_stops: havens(layout, arm, width: range.high - range.low),
    homed_stops: havens(layout, arm, width: 0) + [described.pose, described.top()],
  }
}

// The switch, and each stop where the arm has just left a zone, and can't leave another above
// without entering one. From anywhere else it can get to one of these without entering a zone.
fn havens(layout: Layout, arm: ArmId, width: Int) -> List<Position> {
  highest = layout.sculpture.arms[arm].travel - width
  var edges = List<(Int, Bool)>()  // Where a zone's edge is, and whether it's left there.
  for hazard in layout.hazards[arm] {
    edges.extend([(hazard.own.low - width, false), (hazard.own.high + 1, true)])
  }

  edges.retain(((position, _)) => position <= highest)
  edges.sort()

  var stops: List<Position> = [0]
  for at, (position, is_exit) in edges {
    if is_exit and edges.get(at + 1)?.1 != true { stops.push(position) }
  }

  stops
}

// The last leg of a route, and where the rest of it is in the list of steps. The first in that list
// stands for the route with no legs.
data Step { previous: Size, arm: ArmId, place: Place }

// A route that's waiting to be extended.
data Lead { times_seen: Int = 0, is_on_its_way: Bool = true, steps_left: Int = 0, step: Size }

fn goes_first(one: Lead, other: Lead) -> Bool {
  (one.times_seen, one.is_on_its_way, one.steps_left, one.step)
    < (other.times_seen, other.is_on_its_way, other.steps_left, other.step)
}

// Arrangements and pairs are remembered by their hashes. A clash could only hide a way.
type Explorer {
  layout: read Layout,
  errand: read Errand,
  group: [Member],
  could_join: List<Bool>,
  places: List<Place>,  // At the end of the route that's being extended.
  steps: List<Step>,
  leads: Heap<Lead> = Heap(),
  seen: Set<u64> = Set(),
  pair_counts: Map<u64, Int> = Map(),
  others: Set<ArmId> = Set(),  // The arms outside the group that got in its way.
  work: Int = 0,
}

fn Explorer.new(layout: Layout, errand: Errand, group: [Member]) -> Explorer {
  var could_join = copy layout.is_movable
  for member in group { could_join[member.arm] = false }

  start = Step { previous: 0, arm: errand.arm, place: layout.places[errand.arm] }
  work = work_per_arm * layout.places.size
  Explorer { layout, errand, group, could_join, places: layout.places, steps: [start], work }
}

// Returns none at a dead end or at the limit, or if its patience is used up and others could help.
fn Explorer.explore(edit self, patience: Int, max_work: Int) -> Sequence? {
  @leads.push(Lead { step: 0 }, goes_first)
  while @work < if @others.is_empty() { max_work } else { min(patience, max_work) } {
    lead = try @leads.pop(goes_first)
    if @extend(lead.step) is some(last) {
      return @steps_to(last).map(step => (step.arm, step.place.range.low))
    }
  }

  none
}

fn Explorer.steps_to(self, last: Size) -> List<Step> {
  var route = List<Step>(), at = last
  while at > 0 {
    route.push(@steps[at])
    at = @steps[at].previous
  }

  route.reverse()
  route
}

// Tries each leg that could come after this step, and returns one that ends the errand.
fn Explorer.extend(edit self, previous: Size) -> Size? {
  route = @steps_to(previous)
  @work += work_per_lead + 2 * route.size
  for member in @group { @places[member.arm] = @layout.places[member.arm] }
  for step in route { @places[step.arm] = step.place }

  var arrangement: u64 = 0, total = Shortfall {}
  for member in @group {
    arrangement ^= hash(member.arm, @places[member.arm])
    total = total.plus(@shortfall(member.arm, @places[member.arm]))
  }

  @seen.add(arrangement)
  for member in @group {
    arm = member.arm
    from = copy @places[arm]
    room = @layout.room(arm, @places)
    for wall in [room.below, room.above] {
      if wall is some(other) and @could_join[other] { @others.add(other) }
    }

    stops = if from.is_homed { member.homed_stops[..] } else { member.rough_stops[..] }
    @work += work_per_arm + @layout.hazards[arm].size + stops.size
    others_arrangement = arrangement ^ hash(arm, from)
    others_total = total.minus(@shortfall(arm, from))
    for stop in stops {
      if not room.fits(from.sweep_to(stop)) { continue }

      @work += work_per_stop
      place = from.sent_to(stop, @layout.sculpture.arms[arm])
      if not @seen.add(others_arrangement ^ hash(arm, place)) { continue }

      @steps.push(Step { previous, arm, place })
      left = others_total.plus(@shortfall(arm, place))
      if left.arms == 0 { return @steps.size - 1 }
      @add_lead(member, place, left)
    }
  }

  none
}

// Until the errand's own arm has arrived, it doesn't matter how far the others have strayed. After
// that, the pairs count as new again each time that the number of strays changes.
fn Explorer.add_lead(edit self, moved: Member, place: Place, left: Shortfall) {
  own_arm = @errand.arm
  own = @shortfall(own_arm, if moved.arm == own_arm { place } else { @places[own_arm] })
  (stage, shortfall) = if own.arms > 0 { (0, own) } else { (left.arms, left) }

  var times_seen = Int.max_value()
  moved_hash = hash(moved.arm, place) +% scramble(u64(stage))
  for neighbor in moved.neighbors {
    edit count = @pair_counts.get_or_insert(moved_hash +% hash(neighbor, @places[neighbor]), 0)
    times_seen = min(times_seen, count)
    count += 1
  }

  @work += work_per_lead + work_per_pair * moved.neighbors.size
  lead = Lead {
    times_seen,
    is_on_its_way: own.arms > 0,
    steps_left: shortfall.steps,
    step: @steps.size - 1,
  }

  @leads.push(lead, goes_first)
}

fn Explorer.shortfall(self, arm: ArmId, place: Place) -> Shortfall {
  @errand.shortfall(@layout.sculpture, arm, place)
}

fn hash(arm: ArmId, place: Place) -> u64 {
  flags = 2 * Int(place.is_homed) + Int(place.is_lined_up)
  scramble(((u64(arm) + 1) <<% 34) +% u64(4 * place.range.low + flags))
}

// This is SplitMix64's finisher.
fn scramble(bits: u64) -> u64 {
  once = (bits ^ (bits >> 30)) *% 0xbf58476d1ce4e5b9
  twice = (once ^ (once >> 27)) *% 0x94d049bb133111eb
  twice ^ (twice >> 31)
}
