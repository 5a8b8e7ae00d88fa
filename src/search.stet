// Finds a way for arms that have to take turns, by trying every arrangement of their stops.
//
// That grows exponentially, so it starts with the errand's arm alone, and only lets more arms move
// if they got in the way. If none did, there's no way at all.
import ./draft { Draft, Sequence }
import ./errand { Errand, Verdict }
import ./layout { Layout, Place }
import ./sculpture { ArmId, Hazard }

// How many legs to consider for one errand before giving up. With a few dozen hazards for each arm,
// a long search takes a few hundredths of a second. A greedy one follows whichever sequence has got
// nearest to the targets. That finds a way more often, but it may not have the fewest legs.
pub table Effort | max_tries: Int | is_greedy: Bool {
  short          | 2_000          | false
  long           | 200_000        | true
}

// Adds legs that carry out the errand if it finds a way, and otherwise adds none.
pub fn carry_out(edit draft: Draft, errand: Errand, effort: Effort) -> Verdict {
  if errand.is_walled_off(draft.layout) { return :no_way }

  var group: List<ArmId> = [errand.arm], tries_left = effort.max_tries
  loop {
    match explore(edit draft, errand, group, effort, edit tries_left) {
      :found => return :found
      :blocked_by(blockers) if not blockers.is_empty() => group.extend(blockers)
      :blocked_by(_) => return :no_way
      :gave_up => return :gave_up
    }
  }
}

type Finding = found | blocked_by(List<ArmId>) | gave_up

// A sequence that's waiting to be extended. Of those with the lowest rank, the oldest goes first.
data Lead { rank: Int, number: Size, sequence: Sequence }

fn goes_first(one: Lead, other: Lead) -> Bool {
  (one.rank, one.number) < (other.rank, other.number)
}

// A sequence that's found is left in the draft.
fn explore(
  edit draft: Draft,
  errand: Errand,
  group: [ArmId],
  effort: Effort,
  edit tries_left: Int,
) -> Finding {
  start = draft.legs.size
  var leads = Heap<Lead>(), seen = Set<List<Place>>(), blockers = List<ArmId>()
  leads.push(Lead { rank: 0, number: 0, sequence: [] }, goes_first)
  seen.add(arrangement(draft.layout, group))
  while leads.pop(goes_first) is some(Lead { sequence, .. }) {
    if tries_left <= 0 { return :gave_up }
    draft.follow(sequence)
    if not group.any(arm => errand.is_off_target(draft.layout, arm)) { return :found }

    end = draft.legs.size
    for arm in group {
      room = draft.layout.room(arm, draft.layout.places)
      strangers = strangers_to(draft.layout, arm, group, blockers)
      for stop in draft.layout.stops(arm) {
        tries_left -= 1
        if draft.layout.places[arm].is_at(stop) { continue }

        sweep = draft.layout.places[arm].sweep_to(stop)
        if not (room.fits(sweep) and draft.try_send(arm, stop)) {
          for hazard in strangers {
            if hazard.own.overlaps(sweep) { blockers.push_unique(hazard.neighbor.arm) }
          }
        } else if seen.add(arrangement(draft.layout, group)) {
          rank = rank_of(draft.layout, errand, group, effort)
          leads.push(
            Lead { rank, number: seen.size, sequence: sequence + [(arm, stop)] },
            goes_first,
          )
        }

        draft.undo_from(end)
      }
    }

    draft.undo_from(start)
  }

  :blocked_by(blockers)
}

// The hazards where the arm would now meet a neighbor that's new to the search, and could move.
fn strangers_to(layout: Layout, arm: ArmId, group: [ArmId], blockers: [ArmId]) -> List<Hazard> {
  layout.hazards[arm].filter(hazard => {
    neighbor = hazard.neighbor.arm
    layout.places[neighbor].range.overlaps(hazard.neighbor.span)
      and layout.is_movable[neighbor]
      and not (group.has(neighbor) or blockers.has(neighbor))
  })
}

// A search that isn't greedy ranks all leads alike, so those with the fewest legs go first.
fn rank_of(layout: Layout, errand: Errand, group: [ArmId], effort: Effort) -> Int {
  if not effort.is_greedy { return 0 }
  group.sum(arm => errand.shortfall(layout.sculpture, arm, layout.places[arm]).steps)
}

fn arrangement(layout: Layout, group: [ArmId]) -> List<Place> {
  group.map(arm => layout.places[arm])
}
