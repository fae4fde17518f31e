// A sequencer that's connected to the simulated plant.

import ./plant { Plant }
import ./src/network { BranchId, InletId }
import ./src/report { Report }
import ./src/samples
import ./src/settings { Settings }
import ./src/situation { Hold }
import ./tubes { Instructions, Sequencer }

pub data Station {
  sequencer: Sequencer,
  plant: Plant,
  orders: Instructions = Instructions {},
  seconds_per_report: Int = 1,
}

// The sample district, where only these inlets have any waste.
pub fn Station.new(full: [InletId], settings: Settings = Settings {}) -> Station {
  var station = Station.of(Plant.new(samples.branches, samples.inlets, settings))
  for inlet in full { station.plant.levels[inlet] = 100 }
  station
}

pub fn Station.of(take plant: Plant) -> Station {
  Station { sequencer: Sequencer.new(plant.branches, plant.inlets, plant.settings), plant }
}

pub fn Station.wait(edit self, time: Duration) {
  for _ in 0..time.seconds() by @seconds_per_report { @send(@plant.report()) }
}

// Acts on the answer to this report, until it's time for the next.
pub fn Station.send(edit self, report: Report) {
  @orders = @sequencer.step(report)
  @plant.obey(@orders)
  for _ in 1..@seconds_per_report { @plant.carry_on(@orders) }
}

pub fn Station.wait_for_waste_in_pipe(edit self) {
  for _ in 0..120 {
    if not @plant.loads.is_empty() { return }
    @wait(1s)
  }

  panic("no inlet was opened")
}

pub fn Station.suspects(self) -> List<BranchId> {
  states = @sequencer.branch_states()
  List.filled_by(states.size, branch => branch).filter(branch => states[branch].is_suspect)
}

pub fn Station.unplug(edit self, branch: BranchId) {
  @plant.plugged.retain(plugged => plugged != branch)
  @sequencer.clear_branch(branch)
}

pub fn Station.restart(edit self) {
  saved = copy @sequencer.branch_states()
  @sequencer = Sequencer.resume(@plant.branches, @plant.inlets, @plant.settings, saved)
  @plant.uptime = 0s
}

pub fn stopped(hold: Hold?) -> Instructions { Instructions { hold } }
