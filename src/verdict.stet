// Decides which chains a setting protects.
//
// A chain is the link's first spans, with a receiver at its end for each channel that would go
// further. Nothing travels upstream, so one run of the whole link has the readings for every chain.
import parallel
import ./aftermath { Horizon }
import ./controller { Setting }
import ./receiver { Reading }
import ./study { Study }
import ./watch { are_complete, has_reading, is_labeled, joined, watch }

pub fn is_receiver(reading: Reading, length: Int) -> Bool {
  reading.node == min(reading.exit, length)
}

spec fn is_protected(readings: [Reading], length: Int) -> Bool {
  every reading in readings {
    is_own_receiver = reading.node == reading.exit and reading.exit <= length
    is_cut_short = reading.node == length and length < reading.exit
    if (is_own_receiver or is_cut_short) and reading.fate == :survives { reading.is_safe() }
  }
}

// What one setting does in all the events.
pub data Verdict { setting: Setting, span_count: Size, readings: List<Reading> }

// It has a reading of every channel, in every event, at every node on its route, and no others.
pub spec fn Verdict.is_of(self, study: Study) -> Bool {
  @span_count == study.link.spans.size
    and (every event in 0..study.events.size {
      are_complete(@readings, event, study.link.channels)
    })
    and every reading in @readings { is_labeled(reading, study) }
}

pub fn judge(study: Study, setting: Setting, horizon: Horizon = Horizon {}) -> Verdict {
  claim if succeeds { result.is_of(study) }

  by_event = parallel.filled_by(study.events.size, event => watch(study, event, setting, horizon))
  readings = joined(by_event)

  // Each came from some event's run, which labeled it.
  prove every row in by_event {
    every reading in row { is_labeled(reading, study) }
  }

  prove every reading in readings { is_labeled(reading, study) }
  prove every event in 0..study.events.size {
    are_complete(readings, event, study.link.channels)
  } by {
    prove are_complete(by_event[event], event, study.link.channels)
  }

  Verdict { setting, span_count: study.link.spans.size, readings }
}

// The rule in the study's own terms: in every event, each survivor's receiver on this chain has
// been read, stays in that channel's window and at or above its floor, and settles.
spec fn keeps_every_survivor(study: Study, readings: [Reading], length: Int) -> Bool {
  every number, event in study.events {
    every id, channel in study.link.channels {
      node = min(channel.exit, length)
      if channel.entry < node and event.fate(id, channel, node) == :survives {
        has_reading(readings, number, id, node) and every reading in readings {
          if reading.is_for(number, id, node) {
            channel.window.min_dbm <= reading.lowest
              and reading.highest <= channel.window.max_dbm
              and reading.keeps_floor(channel.window)
              and reading.settling_us is not none
          }
        }
      }
    }
  }
}

pub proof fn no_survivor_is_overlooked(study: Study, verdict: Verdict, length: Int) {
  require verdict.is_of(study)
  claim verdict.protects(length) == keeps_every_survivor(study, verdict.readings, length)
}

pub fn Verdict.protects(self, length: Int) -> Bool {
  claim result == is_protected(@readings, length)

  // A setting that passes the whole link hasn't blinded, starved or drowned any survivor's own
  // receiver.
  claim if result and length == @span_count {
    every reading in @readings {
      if reading.fate == :survives
          and reading.node == reading.exit
          and reading.exit <= @span_count {
        reading.highest <= reading.window.max_dbm
          and reading.lowest >= reading.window.min_dbm
          and if reading.window.min_osnr_db is some(floor) { reading.lowest_osnr_db >= floor }
      }
    }
  }

  @readings.all(reading => not is_receiver(reading, length) or reading.fault() is none)
}

// Whether any of a chain's receivers survives any event. If none does, it passes with any setting.
pub fn Verdict.has_survivor(self, length: Int) -> Bool {
  @readings.any(reading => is_receiver(reading, length) and reading.fate is :survives)
}

// Returns 0 if it protects no chain.
pub fn Verdict.longest_chain(self) -> Size {
  claim result <= @span_count
  claim result == 0 or is_protected(@readings, result)
  claim every length in result + 1..=@span_count { not is_protected(@readings, length) }

  // A chain can pass where a shorter one fails, so the search starts from the far end.
  var length = @span_count
  while length > 0 and not @protects(length) { length -= 1 }

  length
}

// The receiver that's furthest outside its window, or else furthest below its OSNR floor, or else
// one that didn't settle.
pub fn Verdict.worst_fault(self, length: Int) -> Reading? {
  claim (result is none) == is_protected(@readings, length)

  @readings
    .filter(reading => is_receiver(reading, length) and reading.fault() is not none)
    .min_by(reading => reading.fault_order())
}
