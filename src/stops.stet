// Finds the branches and the containers whose runs keep being stopped.

import ./network { BranchId, Kind }
import ./run { Run }
import ./situation { Fault, Hold }

const stops_to_list = 5

// What a stop counts against.
type Culprit = branch(BranchId) | container(Kind)

// How many stops have counted against each, since it last had a finished flush.
pub type Stops {
  pub readonly against_branch: List<Int>,
  pub readonly against_container: [Int; 3] = [0; 3],
}

pub spec fn Stops.are_zero(self) -> Bool {
  (every count in @against_branch { count == 0 })
    and every count in @against_container { count == 0 }
}

// No count is past five, and whatever has reached five is listed.
pub spec fn Stops.agree_with(self, faults: [Fault]) -> Bool {
  (every branch, count in @against_branch { agrees(count, faults.has(:runs_cut_short(branch))) })
    and every kind: Kind {
      agrees(@against_container[Int(kind)], faults.has(:container_stops_runs(kind)))
    }
}

spec fn agrees(count: Int, is_listed: Bool) -> Bool { 0 <= count < 5 or (count == 5 and is_listed) }

// These are the counts `before`, after the run has ended with this hold. It has none if it finished
// its flush.
pub spec fn Stops.follow(self, before: Stops, run: Run, is_probe: Bool, hold: Hold?) -> Bool {
  does_count = run.needs_fan() or is_probe
  is_cut_short = hold is some(reason)
    and reason is :late_report
      | :bad_report
      | :inlet_not_closed(_)
      | :air_valve_out_of_place(_)
      | :diverter_out_of_place
      | :no_air_reading
  blames_branch = does_count and is_cut_short
  blames_container = does_count and hold is some(:no_room(_))
  counts_follow(@against_branch, before.against_branch, run.branch, hold, blames_branch)
    and counts_follow(
      @against_container,
      before.against_container,
      Int(run.kind),
      hold,
      blames_container,
    )
}

// Only the count of the branch or the container that the run `used` can change.
spec fn counts_follow(
  after: [Int],
  before: [Int],
  used: Int,
  hold: Hold?,
  is_blamed: Bool,
) -> Bool {
  every at, count in before {
    after.get(at)
      == if at == used and hold is none {
        0
      } else if at == used and is_blamed {
        count + 1
      } else {
        count
      }
  }
}

pub fn Stops.new(branch_count: Size) -> Stops {
  Stops { against_branch: List.filled(branch_count, 0) }
}

// Returns the fault to list, if this stop was one too many.
pub fn Stops.note_stopped(edit self, run: Run, is_probe: Bool, reason: Hold) -> Fault? {
  proved require 0 <= run.branch < @against_branch.size
  proved require max(@against_branch[run.branch], @against_container[Int(run.kind)]) < stops_to_list
  claim @follow(old self, run, is_probe, reason)

  // A stop before the fan starts only counts for a probe. That goes first every time, so it could
  // starve the inlets.
  if not run.needs_fan() and not is_probe { return none }
  culprit = try blame(run, reason)
  edit count = match culprit {
    :branch(branch) => @against_branch[branch]
    :container(kind) => @against_container[Int(kind)]
  }

  count += 1
  if count == stops_to_list { culprit.fault() } else { none }
}

pub fn Stops.note_flushed(edit self, run: Run) {
  require 0 <= run.branch < @against_branch.size

  @against_branch[run.branch] = 0
  @against_container[Int(run.kind)] = 0
}

// A failed report or signal may pass, and so may a container's lack of room. So the run is tried
// again, but not for ever. The other holds keep it from starting for as long as they last.
fn blame(run: Run, reason: Hold) -> Culprit? {
  match reason {
    :late_report | :bad_report | :no_air_reading => :branch(run.branch)
    :inlet_not_closed(_) | :air_valve_out_of_place(_) | :diverter_out_of_place =>
      :branch(run.branch)
    :no_room(_) => :container(run.kind)
    :quiet_hours | :blockage(_) | :other_waste(_) | :mixed_waste => none
    :fault(_) | :air_not_still => none
  }
}

fn Culprit.fault(self) -> Fault {
  match self {
    :branch(branch) => :runs_cut_short(branch)
    :container(kind) => :container_stops_runs(kind)
  }
}
