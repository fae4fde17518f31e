// Generated districts, settings and days. The plant fails a test on any harm.

import random { Rng }
import /src/network { Branch, Inlet, Kind }
import /src/quiet_hours { QuietHours }
import /src/report { Report }
import /src/samples { Percent }
import /src/settings { AgeLimits, Settings }
import ./helpers/plant { Plant, seconds_per_branch }
import ./helpers/station { Station, stopped }

fn between(edit rng: Rng, low: Int, high: Int) -> Int { low + rng.below(high - low + 1) }

// Some branches lead straight to the station, and each flush time is barely long enough.
fn some_branches(edit rng: Rng) -> List<Branch> {
  var branches = List<Branch>()
  for id in 0..between(edit rng, 1, 8) {
    parent = between(edit rng, -1, id - 1)
    onward = if parent < 0 { 1s } else { branches[parent].flush_time }
    branches.push(Branch {
      parent: if parent < 0 { none } else { parent },
      flush_time: onward + seconds_per_branch * 1s,
    })
  }

  branches
}

// There are few distances, so that inlets often tie.
fn some_inlet(edit rng: Rng, branch_count: Int) -> Inlet {
  Inlet {
    branch: rng.below(branch_count),
    kind: Kind.all[rng.below(3)],
    distance_metres: u32(rng.below(4) * 100),
    capacity_litres: u32(between(edit rng, 1, 600)),
  }
}

// The timeouts are long enough for the plant's equipment, whose level sensors are exact.
fn some_settings(edit rng: Rng, seconds_per_report: Int) -> Settings {
  due_percent = between(edit rng, 1, 100)
  from = rng.below(24) * 1h
  quiet_hours = QuietHours { from, until: (from + between(edit rng, 1, 12) * 1h) % 24h }
  Settings {
    quiet_hours: if rng.below(4) == 0 { none } else { quiet_hours },
    due_percent: u8(due_percent),
    top_up_percent: u8(between(edit rng, 1, due_percent)),
    rest_time: rng.below(3) * rng.below(10) * 1m,
    restart_delay: rng.below(3) * 30s,
    run_down_time: between(edit rng, 8, 40) * 1s,
    open_time: between(edit rng, 1, 20) * 1s,
    inlet_timeout: between(edit rng, 2, 10) * 1s,
    line_up_timeout: between(edit rng, 2, 40) * 1s,
    carrying_air_speed: u16(between(edit rng, 1000, 3000)),
    still_air_speed: u16(rng.below(900)),
    proving_time: between(edit rng, 1, 10) * 1s,
    airflow_timeout: between(edit rng, 6, 36) * 1s,
    max_report_gap: (seconds_per_report + rng.below(3)) * 1s,
    level_noise_percent: 0,
    flush_room_litres: u32(rng.below(3) * rng.below(3000)),
  }
}

// Every inlet is full, and the working day has just begun.
fn some_station(edit rng: Rng) -> Station {
  branches = some_branches(edit rng)
  inlets = List.filled_by(between(edit rng, 1, 24), _ => some_inlet(edit rng, branches.size))
  seconds_per_report = between(edit rng, 1, 3)
  var station = Station.of(Plant.new(branches, inlets, some_settings(edit rng, seconds_per_report)))
  station.seconds_per_report = seconds_per_report
  station.fill_all()
  station.begin_day()
  station
}

fn Station.fill_all(edit self) {
  for id in 0..@plant.inlets.size { @plant.fill(id, 100) }
}

fn Station.begin_day(edit self) {
  @plant.time_of_day = @plant.settings.quiet_hours?.until else 0s
}

// A position in the list of inlets or of branches, which wraps around.
type Pick = u8
type Flaw = no_inlets | no_air_valves | bad_time_of_day
type Outage = no_reports | malformed_reports(Flaw) | program_down

type Event =
  | fill(Pick, Percent)
  | plug(Pick)
  | unplug(Pick)
  | suspect(Pick)
  | undock(Kind)
  | dock_empty(Kind)
  | jam_inlet(Pick)
  | jam_air_valve(Pick)
  | jam_diverter
  | knock_diverter(Kind)
  | force_open(Pick)
  | silence_inlet(Pick)
  | force_open_in_silence(Pick)
  | force_open_in_outage(Pick, Outage, u8)
  | silence_air_valve(Pick)
  | silence_air_sensor
  | restore_signals
  | weaken_air_valve(Pick, u8)
  | loosen_inlet(Pick)
  | skip_reports(u8)
  | malformed_report(Flaw)
  | repair
  | set_clock(u16)
  | approach_quiet_hours(u8)
  | set_uptime_back(u16)
  | restart
  | restart_from_states_alone

// Each event comes with the seconds that pass before it. There's always a report between two, since
// nothing can account for waste that no sensor ever saw.
type Pause = u8 where it >= 1
type Events = List<(Pause, Event)> where it.size <= 20

fn Station.inlet(self, pick: Pick) -> Int { Int(pick) % @plant.inlets.size }

fn Station.branch(self, pick: Pick) -> Int { Int(pick) % @plant.branches.size }

fn Station.unseen_inlets(self) -> List<Int> {
  @plant.inlets_without_any_signal + @plant.inlets_without_valve_signal
}

fn Station.apply(edit self, event: Event) {
  match event {
    :fill(pick, percent) => {
      // No report would show waste that both came and went while its level couldn't be read.
      if @plant.inlets_without_any_signal.has(@inlet(pick)) { @restore_signals() }
      @plant.fill(@inlet(pick), percent)
    }
    :plug(pick) => @plant.plugged.push(@branch(pick))
    :unplug(pick) => @unplug(@branch(pick))
    :suspect(pick) => @sequencer.suspect_blockage(@branch(pick))
    :undock(kind) => @plant.is_docked[Int(kind)] = false
    :dock_empty(kind) => @plant.dock_empty(kind)
    :jam_inlet(pick) => @plant.jammed_inlets.push(@inlet(pick))
    :jam_air_valve(pick) => @plant.jammed_air_valves.push(@branch(pick))
    :jam_diverter => @plant.is_diverter_jammed = true
    :knock_diverter(kind) => @plant.diverter = kind
    :force_open(pick) => @plant.force_open(@inlet(pick))
    :silence_inlet(pick) => @plant.inlets_without_any_signal.push(@inlet(pick))
    :force_open_in_silence(pick) => {
      @plant.inlets_without_any_signal.push(@inlet(pick))
      @plant.force_open(@inlet(pick))
    }
    :force_open_in_outage(pick, outage, seconds) => {
      if outage == :program_down { @let_levels_be_saved() }

      // The equipment stops first, or the fan could carry off the spill before anyone knew of it.
      @send(with_flaw(@plant.report(), :no_inlets))
      @plant.force_open(@inlet(pick))
      @sit_out(outage, @plant.settings.max_report_gap + Int(seconds) * 1s)
    }
    :silence_air_valve(pick) => @plant.silent_air_valves.push(@branch(pick))
    :silence_air_sensor => @plant.is_air_sensor_silent = true
    :restore_signals => @restore_signals()
    :weaken_air_valve(pick, seconds) => @plant.weak_air_valves[@branch(pick)] = seconds
    :loosen_inlet(pick) => @plant.jolting_inlets.push(@inlet(pick))
    :skip_reports(seconds) => for _ in 0..seconds { @plant.carry_on(@orders) }
    :malformed_report(flaw) => {
      @send(with_flaw(@plant.report(), flaw))
      expect @orders == stopped(:bad_report)
    }
    :repair => @repair()
    :set_clock(minutes) => @plant.time_of_day = (Int(minutes) * 1m) % 24h
    :approach_quiet_hours(seconds) => if @plant.settings.quiet_hours is some(quiet) {
      @plant.time_of_day = (quiet.from + 24h - Int(seconds) * 1s) % 24h
    }
    :set_uptime_back(seconds) => @plant.uptime -= Int(seconds) * 1s
    :restart => {
      if not @unseen_inlets().is_empty() { @let_levels_be_saved() }
      @restart_with_same_faults()
    }
    :restart_from_states_alone => {
      // Without the levels, no report after it would show what a silent inlet had spilled.
      if not @unseen_inlets().is_empty() { @restore_signals() }
      @restart_from_states_alone()
    }
  }
}

// No report after a restart would show waste that both came and went since the last save.
fn Station.let_levels_be_saved(edit self) { @watch(1m) }

fn Station.restart_with_same_faults(edit self) {
  faults = copy @sequencer.current_faults()
  @restart()
  expect @sequencer.current_faults() == faults
}

fn with_flaw(report: Report, flaw: Flaw) -> Report {
  match flaw {
    :no_inlets => Report { ..report, inlets: [], uptime: 0s }
    :no_air_valves => Report { ..report, air_valves: [] }
    :bad_time_of_day => Report { ..report, time_of_day: 24h }
  }
}

fn Station.sit_out(edit self, outage: Outage, time: Duration) {
  for _ in 0..time.seconds() {
    match outage {
      :no_reports | :program_down => @plant.carry_on(@orders)
      :malformed_reports(flaw) => @send(with_flaw(@plant.report(), flaw))
    }
  }

  if outage == :program_down { @restart_with_same_faults() }
}

fn Station.restore_signals(edit self) {
  @plant.inlets_without_any_signal = []
  @plant.inlets_without_valve_signal = []
  @plant.silent_air_valves = []
  @plant.is_air_sensor_silent = false
  @watch(1s)
}

fn Station.repair(edit self) {
  @plant.jammed_inlets = []
  @plant.jammed_air_valves = []
  @plant.is_diverter_jammed = false
  @plant.weak_air_valves = Map()
  @plant.jolting_inlets = []
  @sequencer.reset_faults()

  states = copy @sequencer.branch_states()
  if Kind.all.all(
    kind => states.any(state => state.waste != :nothing and state.waste != :only(kind))
  ) {
    @sequencer.write_off_mixed_waste()
    @plant.write_off_loads()
  }
}

// The plant checks the other rules itself, but doesn't know what's suspected or listed.
fn Station.watch(edit self, time: Duration) {
  for _ in 0..time.seconds() by @seconds_per_report {
    suspects = @suspects()
    @wait(1s)
    expect suspects.all(branch => @suspects().has(branch))
    if @orders.air_valve is some(branch) {
      expect not @sequencer.current_faults().has(:runs_cut_short(branch))
    }

    if @orders.inlet is some(inlet) {
      expect not @plant.route(@plant.inlets[inlet].branch).any(branch => suspects.has(branch))
      expect not @sequencer.current_faults().has(:inlet_stuck(inlet))
      expect not @sequencer.inlets_out_of_service().has(inlet)
    }
  }
}

fn Station.suffer(edit self, events: Events, room: u16) {
  @plant.free_litres = List.filled(3, Int(room))
  for (seconds, event) in events {
    @watch(Int(seconds) * 1s)
    @apply(event)
  }
}

fn Station.put_right(edit self) {
  @restore_signals()

  // An inlet that was jammed open goes on mixing the waste until it has closed.
  @repair()
  @wait(4s)
  @repair()
  for kind in Kind.all { @plant.dock_empty(kind) }
  @plant.plugged = []
  @begin_day()
  @wait(1m)
  for branch in @suspects() { @unplug(branch) }
}

fn Station.expect_all_emptied(self) {
  expect @plant.levels.all(level => level < @plant.settings.due_percent)
  expect @plant.loads.is_empty() and @orders == stopped(none)
}

test "no mishaps harm the sample district, and all is emptied once they're put right" (
  events: Events,
  room: u16,
) {
  set_time_limit(120s)
  var station = Station.new([], Settings { level_noise_percent: 0 })
  station.fill_all()
  station.suffer(events, room)
  station.put_right()
  station.wait(25m)
  station.expect_all_emptied()
}

test "no mishaps harm any district, and all is emptied once they're put right" (
  seed: u64,
  events: Events,
  room: u16,
) {
  set_time_limit(120s)
  var rng = random.new(seed)
  var station = some_station(edit rng)
  station.suffer(events, room)
  station.put_right()
  station.wait(station.plant.settings.rest_time + (station.plant.inlets.size + 4) * 3m)
  station.expect_all_emptied()
}

test "sound equipment is never held, blamed or suspected" (seed: u64) {
  set_time_limit(120s)
  var rng = random.new(seed)
  var station = some_station(edit rng)
  while station.plant.uptime < station.plant.inlets.size * 3m {
    station.wait(1s)
    expect station.orders.hold is none
  }

  station.expect_all_emptied()
}

// If a flush is held up while other branches run, `flush_room_litres` counts as nearly full too.
test "wherever a run is cut short, the container is only called full once it nearly is" (
  seed: u64,
  is_flush_held_up: Bool,
) {
  set_time_limit(120s)
  var rng = random.new(seed)
  var station = some_station(edit rng)
  inlets = copy station.plant.inlets
  station.plant.free_litres = List.filled_by(3, _ => rng.below(3000))
  for _ in 0..inlets.size {
    station.wait(rng.below(120) * 1s)
    station.apply(:malformed_report(:no_air_valves))

    // Five of these in a row could have a branch listed.
    station.sequencer.reset_faults()
    if is_flush_held_up { continue }
    for _ in 0..300 {
      if station.sequencer.branch_states().all(state => state.waste == :nothing) { break }
      station.wait(1s)
    }
  }

  station.wait(station.plant.settings.rest_time + (inlets.size + 4) * 3m)
  if station.orders.hold is some(:no_room(kind)) {
    room = station.plant.free_litres[Int(kind)]
    expect inlets.any(inlet => inlet.kind == kind and inlet.capacity_litres >= room)
      or (is_flush_held_up and room <= station.plant.settings.flush_room_litres)
  } else {
    station.expect_all_emptied()
  }
}

// Waste that can't be flushed through a weak air valve keeps the other kinds out.
fn Station.can_reach(self, inlet: Inlet) -> Bool {
  states = @sequencer.branch_states()
  @plant.weak_air_valves.all((branch, _) => {
    waste = states[branch].waste
    branch != inlet.branch and (waste == :nothing or waste == :only(inlet.kind))
  })
}

test "faults that come back in every run starve no inlet, though all are always full" (seed: u64) {
  set_time_limit(120s)
  var rng = random.new(seed)
  var station = some_station(edit rng)
  inlets = copy station.plant.inlets
  station.plant.jolting_inlets = List.filled_by(rng.below(8), _ => rng.below(inlets.size))
  for _ in 0..rng.below(3) {
    station.plant.weak_air_valves[rng.below(station.plant.branches.size)] = rng.below(30)
  }

  for _ in 0..inlets.size * 15 {
    if Set.of(station.plant.emptied).size == inlets.size { break }
    for kind in Kind.all { station.plant.dock_empty(kind) }
    station.fill_all()
    station.wait(1m)
  }

  for id, inlet in inlets {
    expect station.plant.emptied.has(id) or not station.can_reach(inlet)
  }
}

test "whatever containers show under suction, no kind has over five runs in a row in vain" (
  seed: u64,
) {
  set_time_limit(120s)
  var rng = random.new(seed)
  var station = some_station(edit rng), in_vain = [0, 0, 0]
  inlets = copy station.plant.inlets
  for kind in Kind.all {
    if rng.below(2) == 0 {
      station.plant.sagging_gauges[kind] = 30_000 - rng.below(1500)
    }

    if rng.below(2) == 0 {
      station.plant.weak_docks[kind] = rng.below(3) * rng.below(40)
    }
  }

  while station.plant.uptime < (inlets.size + 15) * 3m {
    station.wait(1s)
    kind = station.orders.diverter else continue
    expect in_vain[Int(kind)] < 5
    is_flush = station.sequencer.branch_states().any(state => state.waste != :nothing)
    emptied = station.plant.emptied.size
    is_useful =
      station.wait_for_end() is none and (is_flush or station.plant.emptied.size > emptied)
    in_vain[Int(kind)] = if is_useful { 0 } else { in_vain[Int(kind)] + 1 }
    expect station.sequencer.current_faults().size == in_vain.count(runs => runs == 5)
  }

  is_waste_stuck = station.sequencer.branch_states()
    .any(state => state.waste is :only(kind) and in_vain[Int(kind)] == 5)
  for id, inlet in inlets {
    expect station.plant.emptied.has(id) or in_vain[Int(inlet.kind)] == 5 or is_waste_stuck
  }
}

fn Station.set_age_limits(edit self, age_limits: AgeLimits, before_quiet_hours: Duration) {
  @plant.settings = Settings { ..@plant.settings, age_limits, before_quiet_hours }
  @restart_from_states_alone()
}

type Call = request(Pick) | withdraw(Pick)
type EventsAndCalls = List<(Pause, Call, Event)> where it.size <= 20

fn Station.take_call(edit self, call: Call) {
  match call {
    :request(pick) => {
      @sequencer.request_inlet(@inlet(pick))
      @plant.awaited.push(@inlet(pick))
    }
    :withdraw(pick) => {
      inlet = @inlet(pick)
      @sequencer.withdraw_request(inlet)
      @plant.awaited.retain(id => id != inlet)
    }
  }
}

test "no mishaps lose a request or leave old waste, and neither leads to harm" (
  seed: u64,
  events: EventsAndCalls,
  room: u16,
) {
  set_time_limit(120s)
  var rng = random.new(seed)
  var station = some_station(edit rng)
  inlets = copy station.plant.inlets
  station.set_age_limits(AgeLimits { food: between(edit rng, 1, 300) * 1s }, rng.below(3) * 1h)
  for id in 0..inlets.size { station.plant.fill(id, u8(rng.below(3) * rng.below(51))) }
  station.plant.free_litres = List.filled(3, Int(room))
  for (seconds, call, event) in events {
    station.watch(Int(seconds) * 1s)
    station.take_call(call)
    station.apply(event)
    if event == :restart_from_states_alone { station.plant.awaited = [] }
    expect station.plant.awaited.all(id => station.sequencer.standing_requests().has(id))
  }

  station.put_right()
  station.wait(station.plant.settings.rest_time + (inlets.size + 6) * 3m)
  station.expect_all_emptied()
  expect station.plant.awaited.is_empty() and station.sequencer.standing_requests().is_empty()
  for id, inlet in inlets { expect inlet.kind != :food or station.plant.levels[id] == 0 }
}

test "endless requests starve no inlet, even if their runs are all cut short" (seed: u64) {
  set_time_limit(120s)
  var rng = random.new(seed)
  var station = some_station(edit rng)
  count = station.plant.inlets.size
  station.set_age_limits(AgeLimits { food: 1s, paper: 1s, other: 1s }, 0s)
  for id in 0..count { station.plant.fill(id, [u8(1), 100][rng.below(2)]) }
  requests = List.filled_by(between(edit rng, 1, count), _ => rng.below(count))
  station.plant.jolting_inlets = requests.filter(_ => rng.below(3) == 0)
  for _ in 0..count * 900 by station.seconds_per_report {
    if Set.of(station.plant.emptied).size == count { break }
    for inlet in requests { station.sequencer.request_inlet(inlet) }
    station.wait(1s)
  }

  expect Set.of(station.plant.emptied).size == count
}

type Job = take_out(Pick) | disconnect(Pick) | drop_load(Pick) | put_back(Pick)
type EventsAndJobs = List<(Pause, Job, Call, Event)> where it.size <= 20

// `out` is the crew's own list.
fn Station.do_job(edit self, job: Job, edit out: List<Int>) {
  match job {
    :take_out(pick) | :disconnect(pick) => {
      inlet = @inlet(pick)
      @sequencer.take_out_of_service(inlet)
      out.push_unique(inlet)
      if job is :disconnect(_) { @plant.inlets_without_valve_signal.push(inlet) }
    }
    :drop_load(pick) => if not out.is_empty() { @plant.force_open(out[Int(pick) % out.size]) }
    :put_back(pick) => if not out.is_empty() {
      @sequencer.put_back_in_service(out.remove(Int(pick) % out.size))
    }
  }
}

// No report could show that an inlet with no signal had been left open, or had spilled while its
// level couldn't be read. So the crew shuts those that are out, and sees that their levels are
// shown.
fn Station.bolt_unseen(edit self, out: [Int]) {
  for inlet in @unseen_inlets().filter(id => out.has(id)) {
    @plant.inlet_valves[inlet] = :closed
    @plant.inlets_without_any_signal.retain(id => id != inlet)
    @plant.inlets_without_valve_signal.push_unique(inlet)
  }
}

test "no mishaps open or put back an inlet that's out, and the rest are emptied without it" (
  seed: u64,
  events: EventsAndJobs,
  room: u16,
) {
  set_time_limit(120s)
  var rng = random.new(seed)
  var station = some_station(edit rng), out = List<Int>()
  station.plant.free_litres = List.filled(3, Int(room))
  for (seconds, job, call, event) in events {
    station.watch(Int(seconds) * 1s)
    station.do_job(job, edit out)
    station.bolt_unseen(out)
    station.watch(Int(seconds) * 1s)
    station.take_call(call)
    station.apply(event)
    if event == :restart_from_states_alone { out = [] }
    station.bolt_unseen(out)
    expect station.sequencer.inlets_out_of_service() == out.sorted()
  }

  // The last event needs its report too, or a valve could open and be shut again unseen.
  station.watch(1s)
  settings = copy station.plant.settings
  time_for_all = settings.rest_time + (station.plant.inlets.size + 6) * 3m
  station.put_right()
  station.plant.inlets_without_valve_signal = out
  station.watch(time_for_all)
  for id, level in station.plant.levels { expect out.has(id) or level < settings.due_percent }
  expect station.requests().all(id => out.has(id)) and station.orders == stopped(none)

  station.restore_signals()
  for inlet in out { station.sequencer.put_back_in_service(inlet) }
  station.wait(out.size * 3m)
  station.expect_all_emptied()
  expect station.requests().is_empty()
}

// Runs until there's nothing more to do for now.
fn Station.work_off_queue(edit self) {
  loop {
    was_at_rest = @plant.air_speed == 0 and @plant.air_valves.all(valve => valve == :closed)
    @wait(1s)
    if was_at_rest and @orders.air_valve is none { return }
  }
}

// The limits are longer than the longest quiet hours and the time before them together.
test "with sound equipment, a little waste only outlasts its limit by its wait in the queue" (
  seed: u64,
) {
  set_time_limit(120s)
  var rng = random.new(seed)
  var station = some_station(edit rng)
  inlets = copy station.plant.inlets
  limits = List.filled_by(3, _ => between(edit rng, 15 * 60, 30 * 60) * 1m)
  station.set_age_limits(AgeLimits { food: limits[0], paper: limits[1], other: limits[2] }, 2h)
  station.plant.levels = List.filled(inlets.size, u8(0))
  var dropped_at = List.filled(inlets.size, 0s)
  while station.plant.uptime < 72h {
    for id, inlet in inlets {
      if station.plant.levels[id] > 0 {
        expect station.plant.uptime - dropped_at[id]
          <= limits[Int(inlet.kind)] + 10m + inlets.size * 3m
      } else if rng.below(40) == 0 {
        station.plant.fill(id, 1)
        dropped_at[id] = station.plant.uptime
      }
    }

    // The idle time is skipped, so the next report comes after a gap.
    station.work_off_queue()
    station.plant.uptime += 10m
    station.plant.time_of_day = (station.plant.time_of_day + 10m) % 24h
  }
}
