// Finds a way for arms that have to take turns, by trying every arrangement of their stops.
//
// That grows exponentially, so it starts with the errand's arm alone, and only lets more arms move
// if they got in the way. If none did, there's no way at all.
import ./draft { Draft, Errand, Place }
import ./sculpture { ArmId }
import ./span { Position }

// How many legs to consider for one errand before giving up. With a few dozen hazards for each arm,
// a long search takes a few hundredths of a second.
pub table Effort | max_tries: Int {
  short          | 2_000
  long           | 200_000
}

type Route = List<(ArmId, Position)>

pub type Verdict = found | no_way | gave_up

// Adds legs that carry out the errand if it finds a way, and otherwise adds none.
pub fn carry_out(edit draft: Draft, errand: Errand, effort: Effort) -> Verdict {
  if is_walled_off(draft, errand) { return :no_way }

  var group: List<ArmId> = [errand.arm], tries_left = effort.max_tries
  loop {
    match explore(edit draft, errand, group, edit tries_left) {
      :found => return :found
      :blocked_by(others) if not others.is_empty() => group.extend(others)
      :blocked_by(_) => return :no_way
      :gave_up => return :gave_up
    }
  }
}

// Whether a faulty arm is in the way. The search could use all of its tries to find that out.
fn is_walled_off(draft: Draft, errand: Errand) -> Bool {
  sweep = draft.places[errand.arm].sweep_to(errand.target_of(errand.arm))
  draft.blockers(errand.arm, sweep).any(blocker => not draft.is_movable[blocker])
}

type Finding = found | blocked_by(List<ArmId>) | gave_up

// Searches breadth first, so a route that's found has the fewest legs. It's left in the draft.
fn explore(edit draft: Draft, errand: Errand, group: [ArmId], edit tries_left: Int) -> Finding {
  start = draft.legs.size
  var routes = Deque<Route>(), seen = Set<List<Place>>(), others = List<ArmId>()
  routes.push_back([])
  seen.add(arrangement(draft, group))
  while routes.pop_front() is some(route) {
    if tries_left <= 0 { return :gave_up }
    follow(edit draft, route)
    if not group.any(arm => draft.is_off_target(errand, arm)) { return :found }

    end = draft.legs.size
    for arm in group {
      for stop in draft.stops(arm) {
        tries_left -= 1
        if not draft.try_send(arm, stop) {
          for blocker in draft.blockers(arm, draft.places[arm].sweep_to(stop)) {
            if draft.is_movable[blocker] and not group.has(blocker) { others.push_unique(blocker) }
          }
        } else if seen.add(arrangement(draft, group)) {
          routes.push_back(route + [(arm, stop)])
        }

        draft.undo_from(end)
      }
    }

    draft.undo_from(start)
  }

  :blocked_by(others)
}

fn arrangement(draft: Draft, group: [ArmId]) -> List<Place> { group.map(arm => draft.places[arm]) }

fn follow(edit draft: Draft, route: Route) {
  for (arm, stop) in route {
    if not draft.try_send(arm, stop) { panic("a route that was clear is blocked") }
  }
}
