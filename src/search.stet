// Searches for the arrangement that passes with the least energy, or at the least cost. The search
// only proposes, and `limits.accepts` decides.
//
// Each number of stages is searched twice. `first_try` is usually right, and it settles which of
// several near ties is recommended. Then `second_look`, which takes less for granted, looks for
// anything that's noticeably better. If neither finds anything, `near_miss` shows what's in the
// way.
import parallel
import ./cost
import ./energy
import ./input { Plant, StageCount }
import ./limits
import ./search/family { is_within, keeps_to }
import ./search/first_try
import ./search/goal { Goal }
import ./search/near_miss
import ./search/second_look
import ./train { Arrangement }

// The best arrangement of this many stages that passes.
fn best_with(plant: Plant, stages: StageCount, goal: Goal = :least_energy) -> Arrangement? {
  claim is_within(result, plant, stages)

  second_look.improve(plant, stages, goal, first_try.find(plant, stages, goal))
}

// Whether these all pass within the engineer's bounds, and none is better than the first.
pub spec fn is_ranking(plant: Plant, goal: Goal, ranked: [Arrangement]) -> Bool {
  every arrangement in ranked {
    limits.accepts(plant, arrangement) and keeps_to(plant.search, arrangement) and match goal {
      :least_energy => not (energy.yearly_mean_kwh_m3(plant, arrangement)
        < energy.yearly_mean_kwh_m3(plant, ranked[0]))
      :least_cost(costs) => not (cost.bill(plant, costs, arrangement).per_m3()
        < cost.bill(plant, costs, ranked[0]).per_m3())
    }
  }
}

fn rank(plant: Plant, goal: Goal, proposals: [Arrangement]) -> List<Arrangement> {
  proved require every proposal in proposals { keeps_to(plant.search, proposal) }
  claim result.size == proposals.size and is_ranking(plant, goal, result)

  ranked = proposals.sorted_by(proposal => goal.rate(plant, proposal))
  if not ranked.all(proposal => limits.accepts(plant, proposal)) {
    panic("the search proposed an arrangement that breaks a limit")
  }

  ranked
}

// The best arrangement for each number of stages that has one, with the best of them first.
pub fn best_by_stages(plant: Plant, goal: Goal = :least_energy) -> List<Arrangement> {
  claim is_ranking(plant, goal, result)

  proposals = parallel.filled_by(plant.search.max_stages, i => best_with(plant, i + 1, goal))
  rank(plant, goal, proposals.filter_map(proposal => proposal))
}

pub type Findings = ranked(List<Arrangement>) | missed(Arrangement?)

// Whether the findings rank some arrangements that pass, or else show none that does.
pub spec fn is_sound(findings: Findings, plant: Plant, goal: Goal) -> Bool {
  match findings {
    :ranked(ranked) => ranked.size > 0 and is_ranking(plant, goal, ranked)
    :missed(nearest) => if nearest is some(miss) {
      not limits.accepts(plant, miss) and keeps_to(plant.search, miss)
    }
  }
}

// A miss that turns out to pass was chosen for its room, so it's only a place to search from.
fn follow_up(plant: Plant, goal: Goal, miss: Arrangement) -> Findings {
  proved require keeps_to(plant.search, miss)
  claim is_sound(result, plant, goal)

  if not limits.accepts(plant, miss) { return :missed(miss) }
  :ranked(rank(plant, goal, [second_look.improve(plant, miss.stages.size, goal, miss) else miss]))
}

pub fn findings(plant: Plant, goal: Goal) -> Findings {
  claim is_sound(result, plant, goal)

  // Whatever the search finds is recommended.
  spec found = best_by_stages(plant, goal)
  claim if not found.is_empty() { result == :ranked(found) }

  ranked = best_by_stages(plant, goal)
  if not ranked.is_empty() { return :ranked(ranked) }
  follow_up(plant, goal, near_miss.find(plant) else return :missed(none))
}
