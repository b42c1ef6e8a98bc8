// Chooses one former mode from those that the evidence supports.
import ./mode { Mode, exposure }

pub type Percent = Int where 0 <= it <= 100

pub data Candidate { mode: Mode, support: Percent }

pub data Choice { mode: Mode, is_divided: Bool }

// A candidate is in the running unless another has more than five times its support.
pub spec fn is_in_the_running(candidate: Candidate, candidates: [Candidate]) -> Bool {
  every other in candidates { other.support <= 5 * candidate.support }
}

pub fn contenders(candidates: [Candidate]) -> List<Candidate> {
  claim every each in result { candidates.has(each) and is_in_the_running(each, candidates) }
  claim every each in candidates {
    if is_in_the_running(each, candidates) { result.has(each) }
  }

  claim result.is_empty() == candidates.is_empty()

  best = candidates.max_by(each => each.support) else return []
  candidates.filter(each => best.support <= 5 * each.support)
}

pub fn choose(candidates: [Candidate], is_folder: Bool) -> Choice? {
  claim (result is none) == candidates.is_empty()
  claim if result is some(choice) {
    any each in candidates {
      each.mode == choice.mode and is_in_the_running(each, candidates)
    }
  }

  // The doubt is marked exactly when another mode is in the running.
  claim if result is some(choice) {
    choice.is_divided == any each in candidates {
      each.mode != choice.mode and is_in_the_running(each, candidates)
    }
  }

  claim if result is some(choice) {
    every each in candidates {
      if is_in_the_running(each, candidates) {
        exposure(choice.mode, is_folder) <= exposure(each.mode, is_folder)
      }
    }
  }

  // The harm, whatever the ranking says: a mode with fewer rights is never passed over.
  claim if result is some(choice) {
    every each in candidates {
      if is_in_the_running(each, candidates) and mode.is_within(each.mode, choice.mode) {
        each.mode == choice.mode
      }
    }
  }

  claim if result is some(choice) and is_folder {
    every each in candidates {
      if is_in_the_running(each, candidates) { not mode.admits_fewer(each.mode, choice.mode) }
    }
  }

  running = contenders(candidates)
  chosen = try running.min_by(each => exposure(each.mode, is_folder))

  Choice { mode: chosen.mode, is_divided: running.any(each => each.mode != chosen.mode) }
}
