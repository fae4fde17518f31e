// What a station's program saves, and the ways to resume from it.

import /src/network { InletId }
import /src/pipe { BranchState }
import /src/situation { Fault }
import /tubes { Sequencer }
import ./plant { Plant }

pub data Saved {
  states: List<BranchState>,
  levels: List<u8>,
  faults: List<Fault>,
  ages: List<Duration?>,
  requests: List<InletId>,
  out_of_service: List<InletId>,
}

pub fn Saved.of(sequencer: Sequencer) -> Saved {
  Saved {
    states: sequencer.branch_states(),
    levels: sequencer.trusted_levels(),
    faults: sequencer.current_faults(),
    ages: sequencer.inlet_ages(),
    requests: sequencer.standing_requests(),
    out_of_service: sequencer.inlets_out_of_service(),
  }
}

pub type Way = from_states | in_full | with_ages_and_requests | with_inlets_out_of_service

// Passes on just the lists that this way takes.
pub fn Saved.resume(self, way: Way, plant: Plant) -> Sequencer {
  Plant { branches, inlets, settings, .. } = plant
  Saved { states, levels, faults, ages, requests, out_of_service } = self
  match way {
    :from_states => Sequencer.resume(branches, inlets, settings, states)
    :in_full => Sequencer.resume_in_full(branches, inlets, settings, states, levels, faults)
    :with_ages_and_requests => Sequencer.resume_with_ages_and_requests(
      branches, inlets, settings, states, levels, faults, ages, requests,
    )
    :with_inlets_out_of_service => Sequencer.resume_with_inlets_out_of_service(
      branches, inlets, settings, states, levels, faults, ages, requests, out_of_service,
    )
  }
}
