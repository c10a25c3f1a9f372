// Decides which chains a setting protects.
//
// A chain is the link's first spans, with a receiver at its end for each channel that would go
// further. Nothing travels upstream, so one run of the whole link has the outcomes for every chain.
import parallel
import ./controller { Setting }
import ./outlook { Horizon }
import ./receiver { Outcome }
import ./study { Study }
import ./watch { are_complete, has_outcome, is_labeled, watch }

pub fn is_receiver(outcome: Outcome, length: Int) -> Bool {
  outcome.node == min(outcome.exit, length)
}

spec fn is_protected(outcomes: [Outcome], length: Int) -> Bool {
  every outcome in outcomes {
    is_own_receiver = outcome.node == outcome.exit and outcome.exit <= length
    is_cut_short = outcome.node == length and length < outcome.exit
    if (is_own_receiver or is_cut_short) and outcome.fate == :survives { outcome.is_safe() }
  }
}

// What one setting does in all the events.
pub data Verdict { setting: Setting, span_count: Size, outcomes: List<Outcome> }

// It has an outcome for every channel, in every event, at every node on its route, and no others.
pub spec fn Verdict.is_of(self, study: Study) -> Bool {
  @span_count == study.link.spans.size
    and (every event in 0..study.events.size {
      are_complete(@outcomes, event, study.link.channels)
    })
    and every outcome in @outcomes { is_labeled(outcome, study) }
}

pub fn judge(study: Study, setting: Setting, horizon: Horizon = Horizon {}) -> Verdict {
  claim if succeeds { result.is_of(study) }

  by_event = parallel.filled_by(study.events.size, event => watch(study, event, setting, horizon))
  outcomes = by_event.flat_map(row => row)

  // Each came from some event's run, which labeled it.
  prove every row in by_event {
    every outcome in row { is_labeled(outcome, study) }
  }

  prove every outcome in outcomes { is_labeled(outcome, study) }
  prove every event in 0..study.events.size {
    are_complete(outcomes, event, study.link.channels)
  } by {
    prove are_complete(by_event[event], event, study.link.channels)
  }

  Verdict { setting, span_count: study.link.spans.size, outcomes }
}

// The rule in the study's own terms: in every event, each survivor's receiver on this chain has
// been read, stays in that channel's window and at or above its floor, and settles.
spec fn keeps_every_survivor(study: Study, outcomes: [Outcome], length: Int) -> Bool {
  every number, event in study.events {
    every id, channel in study.link.channels {
      node = min(channel.exit, length)
      if channel.entry < node and event.fate(id, channel, node) == :survives {
        has_outcome(outcomes, number, id, node) and every outcome in outcomes {
          if outcome.is_for(number, id, node) {
            channel.window.min_dbm <= outcome.lowest
              and outcome.highest <= channel.window.max_dbm
              and outcome.keeps_floor(channel.window)
              and outcome.settling_us is not none
          }
        }
      }
    }
  }
}

pub proof fn no_survivor_is_overlooked(study: Study, verdict: Verdict, length: Int) {
  require verdict.is_of(study)
  claim verdict.protects(length) == keeps_every_survivor(study, verdict.outcomes, length)
}

pub fn Verdict.protects(self, length: Int) -> Bool {
  claim result == is_protected(@outcomes, length)

  @outcomes.all(outcome => not is_receiver(outcome, length) or outcome.fault() is none)
}

// Whether any of a chain's receivers survives any event. If none does, it passes with any setting.
pub fn Verdict.has_survivor(self, length: Int) -> Bool {
  @outcomes.any(outcome => is_receiver(outcome, length) and outcome.fate is :survives)
}

// Returns 0 if it protects no chain.
pub fn Verdict.longest_chain(self) -> Size {
  claim result <= @span_count
  claim result == 0 or is_protected(@outcomes, result)
  claim every length in result + 1..=@span_count { not is_protected(@outcomes, length) }

  // A chain can pass where a shorter one fails, so the search starts from the far end.
  var length = @span_count
  while length > 0 and not @protects(length) { length -= 1 }

  length
}

// The receiver that's furthest outside its window, or else furthest below its OSNR floor, or else
// one that didn't settle.
pub fn Verdict.worst_fault(self, length: Int) -> Outcome? {
  claim (result is none) == is_protected(@outcomes, length)

  @outcomes
    .filter(outcome => is_receiver(outcome, length) and outcome.fault() is not none)
    .min_by(outcome => outcome.fault_order())
}
