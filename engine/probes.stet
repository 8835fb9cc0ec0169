// The words that the engine's claims use for a list of probes.

import ./gap { Probe }
import ./terms { is_at }

pub spec fn has_probe<T>(probes: [Probe<T>], position: Int) -> Bool {
  probes.any(probe => probe.position == position)
}

// Whether each probe has the item that's at its position.
pub spec fn are_true<T, E>(probes: [Probe<T>], at: fn(Int) -> T fails E) -> Bool {
  every probe in probes { is_at(at, probe.position, probe.item) }
}

// Whether the probes lie from `start` up to `end`, and their positions never fall.
pub spec fn are_in_order<T>(probes: [Probe<T>], start: Int, end: Int) -> Bool {
  every i, probe in probes {
    start <= probe.position < end and every j in 0..i { probes[j].position <= probe.position }
  }
}

// Whether the probes lie from `start` up to `end`, and their positions rise through `behind` and on
// down `ahead`.
pub spec fn are_stacked<T>(behind: [Probe<T>], ahead: [Probe<T>], start: Int, end: Int) -> Bool {
  (every i, probe in behind {
    start <= probe.position < end and every j in 0..i { behind[j].position < probe.position }
  })
    and (every i, probe in ahead {
      start <= probe.position < end and every j in 0..i { ahead[j].position > probe.position }
    })
    and every early in behind {
      every late in ahead { early.position < late.position }
    }
}
