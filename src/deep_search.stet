// Looks much harder for a way that search.stet gave up on, within a limit on its work.
//
// Following the sequence that has got nearest wastes most of its tries on arms that don't matter.
// This search prefers whatever is new: it counts how often it has seen each pair of neighbors in
// each pair of places, and goes on from the arrangement with the rarest pair.
import ./draft { Draft, Sequence }
import ./errand { Aim, Errand, Shortfall, Verdict }
import ./layout { Layout, Place }
import ./sculpture { ArmId }
import ./span { Position }

// A unit of work is about as long as it takes to look at one hazard. The time is kept by counting
// them, so that a sculpture always gets the same plan.
const work_per_arm = 20
const work_per_stop = 20
const work_per_lead = 100
const work_per_pair = 10
const work_to_join = 100  // For each of the arm's hazards.

// The stuck arms take turns in rounds, with a little of the work at first, so that those that have
// no way can't use it all up.
const round_count = 6
const growth_per_round = 4  // A turn is about this many times as long as in the round before.

// Brings all the arms that it can to the goal, and returns false if there were none.
pub fn pursue(edit draft: Draft, aim: Aim, edit work_left: Int) -> Bool {
  start = draft.legs.size
  var stuck = draft.layout.all_arms()
  for later_rounds in reverse 0..round_count {
    stuck.retain(arm => draft.layout.is_pending(arm, aim.goal))
    var given_up = List<ArmId>()
    for turn, arm in stuck {
      if not draft.layout.is_pending(arm, aim.goal) { continue }

      var share = share_of(work_left, later_rounds, turn, turn_count: stuck.size)
      work_left -= share
      verdict = carry_out(edit draft, aim.errand_for(draft.layout, arm), edit share)
      work_left += share  // What the arm didn't use.
      if verdict is :gave_up { given_up.push(arm) }
    }

    stuck = given_up
  }

  draft.legs.size > start
}

// How much work an arm gets for its turn in a round.
fn share_of(work_left: Int, later_rounds: Size, turn: Size, turn_count: Size) -> Int {
  // The last round has nothing to save for, so the turns that remain split all that's left.
  if later_rounds == 0 { return work_left / (turn_count - turn) }

  work_for_round = work_left / growth_per_round.pow(later_rounds)
  work_for_round / turn_count
}

// Adds legs that carry out the errand if it finds a way, and otherwise adds none.
fn carry_out(edit draft: Draft, errand: Errand, edit work_left: Int) -> Verdict {
  if errand.is_walled_off(draft.layout) { return :no_way }

  // The nearest arms usually matter most, so more only join after a while, or at a dead end.
  patience = work_left / 4
  var group = List<Member>(), joining: List<ArmId> = [errand.arm]
  while work_left > 0 {
    group.append(joining.map(arm => Member.new(draft.layout, arm)))
    work_left -= work_to_join * joining.sum(arm => draft.layout.hazards[arm].size)

    var explorer = Explorer.new(draft.layout, errand, group)
    found = explorer.explore(patience, work_left)
    work_left -= explorer.work
    if found is some(sequence) {
      draft.follow(sequence)
      return :found
    }

    if explorer.leads.is_empty() and explorer.blockers.is_empty() { return :no_way }
    joining = explorer.blockers.keys()
  }

  :gave_up
}

// An arm that the search moves, and where it may stop before and after it's homed.
data Member {
  arm: ArmId,
  neighbors: List<ArmId>,
  rough_stops: List<Position>,
  homed_stops: List<Position>,
}

fn Member.new(layout: Layout, arm: ArmId) -> Member {
  range = layout.places[arm].range
  described = layout.sculpture.arms[arm]
  Member {
    arm,
    neighbors: Set.of(layout.hazards[arm].map(hazard => hazard.neighbor.arm)).keys(),
    rough_stops: havens(layout, arm, width: range.high - range.low),
    homed_stops: havens(layout, arm, width: 0) + [described.pose, described.top()],
  }
}

// The switch, and each stop where the arm has just left a zone, and can't leave another above
// without entering one. From anywhere else it can get to one of these without entering a zone.
fn havens(layout: Layout, arm: ArmId, width: Int) -> List<Position> {
  highest = layout.sculpture.arms[arm].travel - width
  var edges = List<(Int, Bool)>()  // Where a zone's edge is, and whether it's left there.
  for hazard in layout.hazards[arm] {
    edges.extend([(hazard.own.low - width, false), (hazard.own.high + 1, true)])
  }

  edges.retain(((position, _)) => position <= highest)
  edges.sort()

  var stops: List<Position> = [0]
  for at, (position, is_exit) in edges {
    if is_exit and edges.get(at + 1)?.1 != true { stops.push(position) }
  }

  stops
}

// The sequences that have been tried form a tree. A node is where a sequence's last leg leaves its
// arm, and its parent is the rest of that sequence.
data Node { parent: NodeId, arm: ArmId, place: Place }

type NodeId = Size

const root: NodeId = 0  // The sequence with no legs.

// A sequence that's waiting to be extended.
data Lead { times_seen: Int = 0, is_on_its_way: Bool = true, steps_left: Int = 0, node: NodeId }

fn goes_first(one: Lead, other: Lead) -> Bool {
  (one.times_seen, one.is_on_its_way, one.steps_left, one.node)
    < (other.times_seen, other.is_on_its_way, other.steps_left, other.node)
}

// Arrangements and pairs are remembered by their hashes. A clash could only hide a way.
type Explorer {
  layout: read Layout,
  errand: read Errand,
  group: [Member],
  could_join: List<Bool>,
  places: List<Place>,  // At the end of the sequence that's being extended.
  nodes: List<Node>,
  leads: Heap<Lead> = Heap(),
  seen: Set<u64> = Set(),
  pair_counts: Map<u64, Int> = Map(),
  blockers: Set<ArmId> = Set(),  // The arms outside the group that got in its way.
  work: Int = 0,
}

fn Explorer.new(layout: Layout, errand: Errand, group: [Member]) -> Explorer {
  var could_join = copy layout.is_movable
  for member in group { could_join[member.arm] = false }

  start = Node { parent: root, arm: errand.arm, place: layout.places[errand.arm] }
  work = work_per_arm * layout.places.size
  Explorer { layout, errand, group, could_join, places: layout.places, nodes: [start], work }
}

// Returns none at a dead end or at the limit, or if its patience is used up and more could join.
fn Explorer.explore(edit self, patience: Int, max_work: Int) -> Sequence? {
  @leads.push(Lead { node: root }, goes_first)
  while @work < if @blockers.is_empty() { max_work } else { min(patience, max_work) } {
    lead = try @leads.pop(goes_first)
    if @extend(lead.node) is some(last) {
      return @path_to(last).map(node => (node.arm, node.place.range.low))
    }
  }

  none
}

// The nodes from just below the root to this one.
fn Explorer.path_to(self, last: NodeId) -> List<Node> {
  var path = List<Node>(), at = last
  while at != root {
    path.push(@nodes[at])
    at = @nodes[at].parent
  }

  path.reverse()
  path
}

// Tries each leg that could come after this node, and returns a node that ends the errand.
fn Explorer.extend(edit self, parent: NodeId) -> NodeId? {
  path = @path_to(parent)
  @work += work_per_lead + 2 * path.size
  for member in @group { @places[member.arm] = @layout.places[member.arm] }
  for node in path { @places[node.arm] = node.place }

  var arrangement: u64 = 0, total = Shortfall {}
  for member in @group {
    arrangement ^= hash(member.arm, @places[member.arm])
    total = total.plus(@shortfall(member.arm, @places[member.arm]))
  }

  @seen.add(arrangement)
  for member in @group {
    arm = member.arm
    from = copy @places[arm]
    room = @layout.room(arm, @places)
    for wall in [room.below, room.above] {
      if wall is some(neighbor) and @could_join[neighbor] { @blockers.add(neighbor) }
    }

    stops = if from.is_homed { member.homed_stops[..] } else { member.rough_stops[..] }
    @work += work_per_arm + @layout.hazards[arm].size + stops.size
    arrangement_without_arm = arrangement ^ hash(arm, from)
    total_without_arm = total.minus(@shortfall(arm, from))
    for stop in stops {
      if not room.fits(from.sweep_to(stop)) { continue }

      @work += work_per_stop
      place = from.sent_to(stop, @layout.sculpture.arms[arm])
      if not @seen.add(arrangement_without_arm ^ hash(arm, place)) { continue }

      @nodes.push(Node { parent, arm, place })
      left = total_without_arm.plus(@shortfall(arm, place))
      if left.arms == 0 { return @nodes.size - 1 }
      @add_lead(member, place, left)
    }
  }

  none
}

// Until the errand's own arm has arrived, it doesn't matter how far the others have strayed. After
// that, the pairs count as new again each time that the number of strays changes.
fn Explorer.add_lead(edit self, moved: Member, place: Place, left: Shortfall) {
  own_arm = @errand.arm
  own = @shortfall(own_arm, if moved.arm == own_arm { place } else { @places[own_arm] })
  (stage, shortfall) = if own.arms > 0 { (0, own) } else { (left.arms, left) }

  var times_seen = Int.max_value()
  moved_hash = hash(moved.arm, place) +% scramble(u64(stage))
  for neighbor in moved.neighbors {
    edit count = @pair_counts.get_or_insert(moved_hash +% hash(neighbor, @places[neighbor]), 0)
    times_seen = min(times_seen, count)
    count += 1
  }

  @work += work_per_lead + work_per_pair * moved.neighbors.size
  lead = Lead {
    times_seen,
    is_on_its_way: own.arms > 0,
    steps_left: shortfall.steps,
    node: @nodes.size - 1,
  }

  @leads.push(lead, goes_first)
}

fn Explorer.shortfall(self, arm: ArmId, place: Place) -> Shortfall {
  @errand.shortfall(@layout.sculpture, arm, place)
}

const flag_bits = 2       // Whether an arm is homed, and whether it's lined up.
const position_bits = 32  // Enough for span.max_position.

// The arm, its position and its flags each get bits of their own, so no two places are packed
// alike. The position is the low end of the range, whose width only changes when the arm is homed.
// Arms count from 1, since 0 scrambles to 0 and would leave no mark when hashes are combined.
fn hash(arm: ArmId, place: Place) -> u64 {
  flags = u64(2 * Int(place.is_homed) + Int(place.is_lined_up))
  position = u64(place.range.low) << flag_bits
  scramble(((u64(arm) + 1) <<% (position_bits + flag_bits)) | position | flags)
}

// This is SplitMix64's finisher.
fn scramble(bits: u64) -> u64 {
  once = (bits ^ (bits >> 30)) *% 0xbf58476d1ce4e5b9
  twice = (once ^ (once >> 27)) *% 0x94d049bb133111eb
  twice ^ (twice >> 31)
}
