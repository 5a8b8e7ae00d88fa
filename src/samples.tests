// Random sculptures for the tests. They're small and crowded, so that arms often get in each
// other's way.
import random { Rng }
import ./sculpture { Arm, Collision, Sculpture, Zone }
import ./span { Span }

pub fn random_sculpture(edit rng: Rng, arm_count: Int, travel: Int) -> Sculpture {
  var arms = List<Arm>(), collisions = List<Collision>()
  for index in 0..arm_count {
    rough_range = random_span(edit rng, travel, max_width: travel / 4)
    arms.push(Arm { name: "arm{index}", travel, rough_range, pose: rng.below(travel + 1) })
  }

  for _ in 0..rng.below(4 * arm_count) {
    first = random_zone(edit rng, arm_count, travel)
    second = random_zone(edit rng, arm_count, travel)
    if first.arm == second.arm { continue }
    if [first, second].all(zone => zone.span.has(arms[zone.arm].pose)) { continue }

    // Arms that start out tangled never move, which tests little, so only a few are kept.
    is_tangled = [first, second].all(zone => zone.span.overlaps(arms[zone.arm].rough_range))
    if not is_tangled or rng.chance(0.1) { collisions.push(Collision { first, second }) }
  }

  Sculpture { arms, collisions }
}

fn random_zone(edit rng: Rng, arm_count: Int, travel: Int) -> Zone {
  arm = rng.below(arm_count)
  Zone { arm, span: random_span(edit rng, travel, max_width: travel / 2) }
}

fn random_span(edit rng: Rng, travel: Int, max_width: Int) -> Span {
  width = rng.below(max_width + 1)
  low = rng.below(travel - width + 1)
  Span { low, high: low + width }
}

pub fn arm_line(arm: Arm) -> Text {
  "arm {arm.name} travel {arm.travel} near {arm.rough_range} pose {arm.pose}"
}

pub fn collide_line(sculpture: Sculpture, collision: Collision) -> Text {
  zones = [collision.first, collision.second]
  "collide " + zones.map(zone => "{sculpture.arms[zone.arm].name} {zone.span}").join(" with ")
}
