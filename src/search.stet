// Finds a way for arms that have to take turns, by trying every arrangement of their stops.
//
// That grows exponentially, so it starts with the errand's arm alone, and only lets more arms move
// if they got in the way. If none did, there's no way at all.
import ./draft { Draft, Errand }
import ./layout { Layout, Place }
import ./sculpture { ArmId, Hazard }
import ./span { Position }

// How many legs to consider for one errand before giving up. With a few dozen hazards for each arm,
// a long search takes a few hundredths of a second. A greedy one follows whichever route has got
// nearest to the targets. That finds a way more often, but it may not have the fewest legs.
pub table Effort | max_tries: Int | is_greedy: Bool {
  short          | 2_000          | false
  long           | 200_000        | true
}

pub type Route = List<(ArmId, Position)>

pub type Verdict = found | no_way | gave_up

// Adds legs that carry out the errand if it finds a way, and otherwise adds none.
pub fn carry_out(edit draft: Draft, errand: Errand, effort: Effort) -> Verdict {
  if is_walled_off(draft, errand) { return :no_way }

  var group: List<ArmId> = [errand.arm], tries_left = effort.max_tries
  loop {
    match explore(edit draft, errand, group, effort, edit tries_left) {
      :found => return :found
      :blocked_by(others) if not others.is_empty() => group.extend(others)
      :blocked_by(_) => return :no_way
      :gave_up => return :gave_up
    }
  }
}

// Whether a faulty arm is in the way. The search could use all of its tries to find that out.
pub fn is_walled_off(draft: Draft, errand: Errand) -> Bool {
  goal = draft.unmet_goal(errand, errand.arm) else return false
  sweep = draft.layout.way_to(errand.arm, goal)
  draft.layout.blockers(errand.arm, sweep).any(blocker => not draft.layout.is_movable[blocker])
}

type Finding = found | blocked_by(List<ArmId>) | gave_up

// A route that's waiting to be extended. Of those with the lowest rank, the oldest goes first.
data Lead { rank: Int, number: Size, route: Route }

fn goes_first(one: Lead, other: Lead) -> Bool {
  (one.rank, one.number) < (other.rank, other.number)
}

// A route that's found is left in the draft.
fn explore(
  edit draft: Draft,
  errand: Errand,
  group: [ArmId],
  effort: Effort,
  edit tries_left: Int,
) -> Finding {
  start = draft.legs.size
  var leads = Heap<Lead>(), seen = Set<List<Place>>(), others = List<ArmId>()
  leads.push(Lead { rank: 0, number: 0, route: [] }, goes_first)
  seen.add(arrangement(draft.layout, group))
  while leads.pop(goes_first) is some(Lead { route, .. }) {
    if tries_left <= 0 { return :gave_up }
    follow(edit draft, route)
    if not group.any(arm => draft.is_off_target(errand, arm)) { return :found }

    end = draft.legs.size
    for arm in group {
      room = draft.layout.room(arm, draft.layout.places)
      strangers = strangers_to(draft.layout, arm, group, others)
      for stop in draft.layout.stops(arm) {
        tries_left -= 1
        if draft.layout.places[arm].is_at(stop) { continue }

        sweep = draft.layout.places[arm].sweep_to(stop)
        if not (room.fits(sweep) and draft.try_send(arm, stop)) {
          for hazard in strangers {
            if hazard.own.overlaps(sweep) { others.push_unique(hazard.neighbor.arm) }
          }
        } else if seen.add(arrangement(draft.layout, group)) {
          rank = if effort.is_greedy { steps_left(draft, errand, group) } else { 0 }
          leads.push(Lead { rank, number: seen.size, route: route + [(arm, stop)] }, goes_first)
        }

        draft.undo_from(end)
      }
    }

    draft.undo_from(start)
  }

  :blocked_by(others)
}

// The hazards where the arm would now meet a neighbor that's new to the search, and could move.
fn strangers_to(layout: Layout, arm: ArmId, group: [ArmId], others: [ArmId]) -> List<Hazard> {
  layout.hazards[arm].filter(hazard => {
    neighbor = hazard.neighbor.arm
    layout.places[neighbor].range.overlaps(hazard.neighbor.span)
      and layout.is_movable[neighbor]
      and not (group.has(neighbor) or others.has(neighbor))
  })
}

fn steps_left(draft: Draft, errand: Errand, group: [ArmId]) -> Int {
  group.sum(arm => {
    goal = draft.unmet_goal(errand, arm) else return 0
    draft.layout.places[arm].steps_to(goal, draft.layout.sculpture.arms[arm])
  })
}

fn arrangement(layout: Layout, group: [ArmId]) -> List<Place> {
  group.map(arm => layout.places[arm])
}

pub fn follow(edit draft: Draft, route: Route) {
  for (arm, stop) in route {
    if not draft.try_send(arm, stop) { panic("a route that was clear is blocked") }
  }
}
