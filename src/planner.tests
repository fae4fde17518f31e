import ./pipe { Pipe }
import ./report { Report }
import ./settings { AgeLimits }
import ./samples {
  district, at_rest, main_other, main_pipe, north, north_far_food, north_near_food, north_paper,
  south, south_food, south_paper, yard_food,
}

fn choice(
  report: Report,
  pipe: Pipe = Pipe.empty(district()),
  planner: Planner = Planner.new(7),
  settings: Settings = Settings {},
  faults: List<Fault> = [],
  ages: List<Duration?> = List<Duration?>.filled(7, none),
  requests: List<InletId> = [],
) -> Choice {
  network = district()
  planner.choose(Situation {
    network,
    settings,
    pipe,
    faults,
    ages,
    requests,
    out_of_service: [],
    report,
  })
}

fn run(kind: Kind, branch: BranchId, inlets: [InletId]) -> Choice {
  :start(Plan { kind, branch, inlets })
}

test "an inlet is due at 70%" {
  var report = at_rest([])
  report.inlets[south_paper].level_percent = 69
  expect choice(report) == :nothing_due

  report.inlets[south_paper].level_percent = 70
  expect choice(report) == run(:paper, south, [south_paper])
}

test "a run takes one kind from one branch, nearest the station first" {
  report = at_rest([north_far_food, north_near_food, north_paper, yard_food, south_food])
  expect choice(report) == run(:food, north, [north_near_food, north_far_food])
}

test "a neighbour is taken along at 30%" {
  var report = at_rest([north_far_food])
  report.inlets[north_near_food].level_percent = 29
  expect choice(report) == run(:food, north, [north_far_food])

  report.inlets[north_near_food].level_percent = 30
  expect choice(report) == run(:food, north, [north_near_food, north_far_food])
}

test "the inlet that has gone longest without a run goes first" {
  var planner = Planner.new(7)
  report = at_rest([north_paper, south_food, main_other])
  planner.note_started(Plan { kind: :food, branch: south, inlets: [south_food] })
  planner.note_started(Plan { kind: :paper, branch: north, inlets: [north_paper] })
  expect choice(report, planner: planner) == run(:other, main_pipe, [main_other])

  planner.note_started(Plan { kind: :other, branch: main_pipe, inlets: [main_other] })
  expect choice(report, planner: planner) == run(:food, south, [south_food])
}

test "an inlet rests after it was opened, unless the clock was set back" {
  var planner = Planner.new(7)
  planner.note_opened(south_food, 1h)
  report = at_rest([south_food])
  expect choice(Report { ..report, uptime: 74m }, planner: planner) == :nothing_due
  expect choice(Report { ..report, uptime: each(75m, 59m) }, planner: planner)
    == run(:food, south, [south_food])
}

test "a container without room holds up its own kind only" {
  var report = at_rest([south_food])
  report.containers.food.free_litres = 500
  expect choice(report) == :held(:no_room(:food))

  report.inlets[south_paper].level_percent = 100
  expect choice(report) == run(:paper, south, [south_paper])

  report.containers.food.free_litres = 501
  expect choice(report) == run(:food, south, [south_food])
}

test "waste in the pipe is flushed before anything else" {
  var pipe = Pipe.empty(district()), report = at_rest([north_paper])
  pipe.note_order_to_open(district(), south_food)
  expect choice(report, pipe) == run(:food, south, [])

  report.containers.food.is_docked = false
  expect choice(report, pipe) == :held(:no_room(:food))
}

test "an inlet with a fault isn't taken along with a neighbour that's due" {
  report = at_rest([north_far_food, north_near_food])
  (stuck, sound) = each((north_far_food, north_near_food), (north_near_food, north_far_food))
  expect choice(report, faults: [:inlet_stuck(stuck)]) == run(:food, north, [sound])
}

test "a station's own levels say what's due, and what's taken along" {
  (due_percent, top_up_percent) = each((u8(50), u8(10)), (u8(90), u8(60)))
  settings = Settings { due_percent, top_up_percent }
  var report = at_rest([])
  report.inlets[north_far_food].level_percent = due_percent - 1
  report.inlets[north_near_food].level_percent = top_up_percent - 1
  expect choice(report, settings: settings) == :nothing_due

  report.inlets[north_far_food].level_percent = due_percent
  expect choice(report, settings: settings) == run(:food, north, [north_far_food])

  report.inlets[north_near_food].level_percent = top_up_percent
  expect choice(report, settings: settings) == run(:food, north, [north_near_food, north_far_food])
}

test "an inlet rests for the station's own time, even from a neighbour's run" {
  settings = Settings { rest_time: each(2m, 1h) }
  var planner = Planner.new(7), report = at_rest([north_far_food, north_near_food])
  planner.note_opened(north_near_food, 0s)
  report.uptime = settings.rest_time - 1us
  expect choice(report, planner: planner, settings: settings) == run(:food, north, [north_far_food])

  report.uptime = settings.rest_time
  expect choice(report, planner: planner, settings: settings)
    == run(:food, north, [north_near_food, north_far_food])
}

test "an inlet that was passed over keeps its place, and then goes first" {
  var planner = Planner.new(7)
  report = at_rest([north_far_food, north_near_food])
  both = Plan { kind: :food, branch: north, inlets: [north_near_food, north_far_food] }
  for _ in 0..2 {
    expect choice(report, planner: planner) == :start(both)
    planner.note_started(both)
    planner.note_opened(north_near_food, -1h)
  }

  expect choice(report, planner: planner) == run(:food, north, [north_far_food])

  planner.note_opened(north_far_food, -1h)
  expect choice(report, planner: planner) == :start(both)
}

test "a probe that has to wait outlasts other runs" {
  var planner = Planner.new(7)
  planner.request_probe(:paper, north)
  planner.note_started(Plan { kind: :food, branch: south, inlets: [south_food] })
  expect choice(at_rest([]), planner: planner) == run(:paper, north, [])
}

fn aged(inlets: [(InletId, Duration)]) -> List<Duration?> {
  var ages = List<Duration?>.filled(7, none)
  for (id, age) in inlets { ages[id] = age }
  ages
}

test "an inlet is due at its own kind's age limit, and by default at no age" {
  settings = Settings { age_limits: AgeLimits { food: 24h, paper: 72h, other: 48h } }
  (id, limit) = each((south_food, 24h), (south_paper, 72h), (main_other, 48h))
  var report = at_rest([])
  report.inlets[id].level_percent = 1
  expect choice(report, settings: settings, ages: aged([(id, limit - 1us)])) == :nothing_due
  expect choice(report, settings: settings, ages: aged([(id, limit)])) is :start(plan)
    and plan.inlets == [id]
  expect choice(report, ages: aged([(id, 10_000h)])) == :nothing_due
}

test "a neighbour is taken along at half its limit, once it has rested" {
  settings = Settings { age_limits: AgeLimits { food: 24h + 1us, paper: 24h } }
  var report = at_rest([north_far_food]), planner = Planner.new(7)
  for id in [north_near_food, north_paper, yard_food] { report.inlets[id].level_percent = 1 }
  expect choice(report, settings: settings, ages: aged([(north_near_food, 12h)]))
    == run(:food, north, [north_far_food])

  ages = aged([(north_near_food, 12h + 1us), (north_paper, 13h), (yard_food, 13h)])
  expect choice(report, settings: settings, ages: ages)
    == run(:food, north, [north_near_food, north_far_food])

  planner.note_opened(north_near_food, -1m)
  expect choice(report, planner: planner, settings: settings, ages: ages)
    == run(:food, north, [north_far_food])
}

test "a neighbour that's requested is taken along at 0%, nearest first" {
  (full, requested) = each((north_far_food, north_near_food), (north_near_food, north_far_food))
  expect choice(at_rest([full]), requests: [requested]) is :start(plan)
    and plan.inlets == [north_near_food, north_far_food]
}

fn jump(kind: Kind, branch: BranchId, inlets: [InletId]) -> Choice {
  :start(Plan { kind, branch, inlets, is_jump: true })
}

test "a request that's resting or held doesn't keep a later one from jumping" {
  var planner = Planner.new(7)
  planner.note_opened(south_food, 0s)
  requests = [south_food, yard_food, main_other, south_paper]
  expect choice(
    at_rest([north_paper]),
    planner: planner,
    faults: [:inlet_stuck(yard_food)],
    requests: requests,
  ) == jump(:other, main_pipe, [main_other])
}

test "a request waits for a probe" {
  var planner = Planner.new(7)
  planner.request_probe(:paper, north)
  expect choice(at_rest([]), planner: planner, requests: [south_food]) == run(:paper, north, [])
}

test "a request waits for a flush's first try, but not for its second" {
  var pipe = Pipe.empty(district()), planner = Planner.new(7)
  pipe.note_order_to_open(district(), north_far_food)
  requests = [north_near_food, south_food]
  expect choice(at_rest([]), pipe, planner, requests: requests) == run(:food, north, [])

  planner.note_started(Plan { kind: :food, branch: north })
  expect choice(at_rest([]), pipe, planner, requests: requests) == jump(:food, south, [south_food])
}

test "after a jump, only a run with inlets lets a request jump again" {
  var planner = Planner.new(7)
  report = at_rest([north_paper])
  planner.note_started(Plan { kind: :food, branch: south, inlets: [south_food], is_jump: true })
  planner.note_started(Plan { kind: :food, branch: south })
  expect choice(report, planner: planner, requests: [main_other])
    == run(:paper, north, [north_paper])

  planner.note_started(Plan { kind: :food, branch: north, inlets: [north_far_food] })
  expect choice(report, planner: planner, requests: [main_other])
    == jump(:other, main_pipe, [main_other])
}
