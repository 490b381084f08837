// What planning makes of a strip: its new slices, or else the obstacles that hold it.
import ./obstacles { covers_every_obstacle, is_obstacle }
import ./planner { Limits, Problem }
import ./slicing { Row, Slicing }
import ./spans { Span, crossed_edges, crosses_any }
import ./strip { Strip }

pub type Plan = held(obstacles: List<Span>) | sliced(slices: Slicing, panel_cuts: Set<Row>)

pub fn plan_for(problem: Problem) -> Plan {
  proved require problem.is_on_strip()
  proved require every pin in problem.marks.pinned {
    not crosses_any(problem.balloons, pin) and not crosses_any(problem.protected, pin)
  }

  claim is_best_plan(result, problem)
  claim if result is :sliced(slices, panel_cuts) {
    problem.allows(slices) and every row: Row {
      panel_cuts.has(row) == (slices.edges.has(row) and crosses_any(problem.panels, row))
    }
  }

  found = obstacles.find(problem.height, problem.uncuttable(), problem.limits.max_height)
  if not found.is_empty() { return :held(found) }

  slices = planner.best_slicing(problem)
  is_in_panel = crossed_edges(problem.panels, slices)
  var panel_cuts = Set<Row>()
  for i, edge in slices.edges {
    if is_in_panel[i] { panel_cuts.add(edge) }
  }

  :sliced(slices, panel_cuts)
}

// The plan has the best slicing there is, or else there's none.
pub spec fn is_best_plan(plan: Plan, problem: Problem) -> Bool {
  :sliced(slices, _) = plan else return is_held_only_if_stuck(plan, problem)
  planner.is_best(slices, problem)
}

// By `obstacles.no_way_around`, a strip with a real obstacle can't be sliced in any way.
spec fn is_held_only_if_stuck(plan: Plan, problem: Problem) -> Bool {
  :held(found) = plan else return true
  (uncuttable, max_height) = (problem.balloons + problem.protected, problem.limits.max_height)
  not found.is_empty()
    and covers_every_obstacle(found, problem.height, uncuttable, max_height)
    and every obstacle in found {
      obstacle.bottom <= problem.height and is_obstacle(obstacle, uncuttable, max_height)
    }
}

// The slices cover the strip within the height limit, no cut crosses a balloon or anything
// protected, and the cuts that cross a panel are the ones listed.
pub spec fn is_sound(plan: Plan, strip: Strip, limits: Limits, protected: [Span]) -> Bool {
  :sliced(slices, panel_cuts) = plan else return true
  is_in_panel = crossed_edges(strip.panels, slices)
  slices.height() == strip.height()
    and slices.fits(limits.max_height)
    and not crossed_edges(strip.balloons, slices).has(true)
    and not crossed_edges(protected, slices).has(true)
    and every i, edge in slices.edges { panel_cuts.has(edge) == is_in_panel[i] }
}

pub spec fn lists_only_its_own_cuts(plan: Plan) -> Bool {
  :sliced(slices, panel_cuts) = plan else return true
  every cut in panel_cuts { slices.has_edge(cut) }
}

pub spec fn cuts_at_every_pin(plan: Plan, pins: Set<Row>) -> Bool {
  :sliced(slices, _) = plan else return true
  every pin in pins { slices.has_edge(pin) }
}
