// A sequencer that's connected to the simulated plant.

import /src/network { BranchId, InletId }
import /src/report { Report }
import /src/samples
import /src/settings { Settings }
import /src/situation { Fault, Hold }
import /tubes { Instructions, Sequencer }
import ./plant { Plant }
import ./saved { Saved }

pub data Station {
  sequencer: Sequencer,
  plant: Plant,
  orders: Instructions = Instructions {},
  seconds_per_report: Int = 1,
  saved: Saved,
  seconds_since_save: Int = 0,
}

// The sample district, where only these inlets have any waste.
pub fn Station.new(full: [InletId], settings: Settings = Settings {}) -> Station {
  var station = Station.of(Plant.new(samples.branches, samples.inlets, settings))
  for inlet in full { station.plant.levels[inlet] = 100 }
  station
}

pub fn Station.of(take plant: Plant) -> Station {
  sequencer = Sequencer.new(plant.branches, plant.inlets, plant.settings)
  Station { saved: Saved.of(sequencer), sequencer, plant }
}

pub fn Station.wait(edit self, time: Duration) {
  for _ in 0..time.seconds() by @seconds_per_report { @send(@plant.report()) }
}

// Acts on the answer to this report, until it's time for the next.
pub fn Station.send(edit self, report: Report) {
  @save_if_due()
  @orders = @sequencer.step(report)
  @seconds_since_save += @seconds_per_report
  @save_if_due()
  @plant.obey(@orders)
  for _ in 1..@seconds_per_report { @plant.carry_on(@orders) }
}

// Sends a report in which the first inlets show these levels, whatever they hold. Returns the inlet
// that's newly told to open, if there is one.
pub fn Station.show(edit self, levels: [u8]) -> InletId? {
  var report = @plant.report()
  for id, level in levels { report.inlets[id].level_percent = level }
  before = @orders.inlet
  @send(report)
  if @orders.inlet == before { none } else { @orders.inlet }
}

pub fn Station.show_until_opened(edit self, levels: [u8]) -> InletId {
  for _ in 0..1000 {
    if @show(levels) is some(inlet) { return inlet }
  }

  panic("no inlet was opened")
}

pub fn Station.wait_until_open(edit self, inlet: InletId) {
  expect @show_until_opened([]) == inlet
  while @plant.inlet_valves[inlet] != :open { @wait(1s) }
}

pub fn Station.requests(self) -> [InletId] { @sequencer.standing_requests() }

pub fn Station.litres_on(self, branch: BranchId) -> Int {
  @sequencer.branch_states()[branch].litres
}

// Saves as seldom as README.md allows.
fn Station.save_if_due(edit self) {
  if @seconds_since_save >= 60
      or @saved.states != @sequencer.branch_states()
      or @saved.faults != @sequencer.current_faults()
      or @saved.requests != @sequencer.standing_requests()
      or @saved.out_of_service != @sequencer.inlets_out_of_service() {
    @save()
  }
}

pub fn Station.save(edit self) {
  @saved = Saved.of(@sequencer)
  @seconds_since_save = 0
}

// Returns the uptime of the report at which the next run starts.
pub fn Station.wait_for_run(edit self) -> Duration {
  for _ in 0..48h.seconds() {
    @wait(1s)
    if @orders.air_valve is not none { return @plant.uptime - 1s }
  }

  panic("no run started")
}

// Returns the hold that the run under way ends with.
pub fn Station.wait_for_end(edit self) -> Hold? {
  while @orders.air_valve is not none { @wait(1s) }
  @orders.hold
}

pub fn Station.wait_for_waste_in_pipe(edit self) {
  for _ in 0..120 {
    if not @plant.loads.is_empty() { return }
    @wait(1s)
  }

  panic("no inlet was opened")
}

pub fn Station.suspects(self) -> List<BranchId> {
  states = @sequencer.branch_states()
  List.filled_by(states.size, branch => branch).filter(branch => states[branch].is_suspect)
}

pub fn Station.unplug(edit self, branch: BranchId) {
  @plant.plugged.retain(plugged => plugged != branch)
  @sequencer.clear_branch(branch)
}

pub fn Station.restart(edit self) {
  @save_if_due()
  @sequencer = @saved.resume(:with_inlets_out_of_service, @plant)
  @plant.uptime = 0s
}

pub fn Station.restart_from_states_alone(edit self) {
  @sequencer = Saved.of(@sequencer).resume(:from_states, @plant)
  @saved = Saved.of(@sequencer)
  @plant.uptime = 0s
}

pub fn stopped(hold: Hold?) -> Instructions { Instructions { hold } }
