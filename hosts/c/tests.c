// Calls each export from C. The rules themselves are tested in Stet.
#include <stdio.h>
#include <string.h>
#include <time.h>
#include "expect.h"
#include "plant.h"

enum { NORTH_PAPER = 2, YARD_FOOD = 3, SOUTH_PAPER = 5 };

_Static_assert(sizeof(tubes_Fault) == 16 && tubes_Fault_inlet_stuck == 0 && tubes_Fault_air_valve_stuck == 1
  && tubes_Fault_diverter_stuck == 2 && tubes_Fault_runs_cut_short == 3 && tubes_Fault_container_stops_runs == 4,
  "faults that stations have saved must keep their meaning");

static tubes_Sequencer new_sequencer(tubes_BranchSlice branches, tubes_InletSlice inlets) {
  tubes_Settings settings = tubes_default_settings();
  tubes_SequencerOrBadSetup made = tubes_Sequencer_new(branches, inlets, &settings);
  EXPECT(made.kind == tubes_SequencerOrBadSetup_ok);
  return made.ok;
}

// Returns the last instructions.
static tubes_Instructions run_for(tubes_Sequencer *sequencer, Plant *plant, tubes_Duration time) {
  tubes_Instructions orders = {0};
  for (tubes_Duration end = plant->uptime + time; plant->uptime < end;) {
    tubes_Report report = plant_read(plant);
    orders = tubes_Sequencer_step(sequencer, &report);
    plant_obey(plant, &orders);
    EXPECT(!plant->is_contaminated);
  }
  return orders;
}

// Frees the sequencer, and returns one that's resumed from all that it had to save.
static tubes_Sequencer restart(tubes_Sequencer *old, tubes_BranchSlice branches, tubes_InletSlice inlets) {
  tubes_Settings settings = tubes_default_settings();
  tubes_SequencerOrBadSetup resumed = tubes_Sequencer_resume_with_inlets_out_of_service(branches, inlets, &settings,
    tubes_Sequencer_branch_states(old), tubes_Sequencer_trusted_levels(old), tubes_Sequencer_current_faults(old),
    tubes_Sequencer_inlet_ages(old), tubes_Sequencer_standing_requests(old), tubes_Sequencer_inlets_out_of_service(old));
  EXPECT(resumed.kind == tubes_SequencerOrBadSetup_ok);
  tubes_drop_Sequencer(old);
  return resumed.ok;
}

static bool is_held(tubes_Instructions orders, int reason) {
  return !orders.is_fan_on && !orders.inlet.is_some && !orders.air_valve.is_some
    && orders.hold.is_some && orders.hold.value.kind == reason;
}

static void test_bad_setup_is_refused(void) {
  tubes_Settings settings = tubes_default_settings();
  tubes_Branch loop = {.parent = {true, 0}, .flush_time = SECOND};
  tubes_SequencerOrBadSetup made = tubes_Sequencer_new((tubes_BranchSlice){&loop, 1}, district_inlets, &settings);
  EXPECT(made.kind == tubes_SequencerOrBadSetup_failed && made.failed.kind == tubes_BadSetup_network);
  EXPECT(made.failed.network.kind == tubes_BadNetwork_bad_parent);

  made = tubes_Sequencer_new(district_branches, district_inlets, &(tubes_Settings){0});
  EXPECT(made.kind == tubes_SequencerOrBadSetup_failed && made.failed.kind == tubes_BadSetup_settings);
}

static void test_an_empty_report_stops_the_equipment(void) {
  tubes_Sequencer sequencer = new_sequencer(district_branches, district_inlets);
  Plant plant = plant_new(12 * HOUR);
  plant.inlets[YARD_FOOD].level_percent = 100;
  EXPECT(run_for(&sequencer, &plant, 15 * SECOND).inlet.is_some);
  EXPECT(is_held(tubes_Sequencer_step(&sequencer, &(tubes_Report){0}), tubes_Hold_bad_report));
  tubes_drop_Sequencer(&sequencer);
}

static void test_a_restart_remembers_waste_and_blockages(void) {
  tubes_Sequencer sequencer = new_sequencer(district_branches, district_inlets);
  Plant plant = plant_new(12 * HOUR);
  plant.inlets[YARD_FOOD].level_percent = plant.inlets[SOUTH_PAPER].level_percent = 100;
  EXPECT(run_for(&sequencer, &plant, 15 * SECOND).inlet.value == YARD_FOOD);
  EXPECT(tubes_Sequencer_suspect_blockage(&sequencer, NORTH).kind == tubes_NothingOrUnknownBranch_ok);

  tubes_BranchState saved[BRANCH_COUNT];
  memcpy(saved, tubes_Sequencer_branch_states(&sequencer).data, sizeof saved);
  tubes_drop_Sequencer(&sequencer);

  tubes_Settings settings = tubes_default_settings();
  tubes_SequencerOrBadSetup resumed =
    tubes_Sequencer_resume(district_branches, district_inlets, &settings, (tubes_BranchStateSlice){saved, BRANCH_COUNT});
  EXPECT(resumed.kind == tubes_SequencerOrBadSetup_ok);
  EXPECT(is_held(run_for(&resumed.ok, &plant, 5 * MINUTE), tubes_Hold_blockage));
  EXPECT(plant.inlets[SOUTH_PAPER].level_percent == 100);

  EXPECT(tubes_Sequencer_clear_branch(&resumed.ok, 99).kind == tubes_NothingOrUnknownBranch_failed);
  EXPECT(tubes_Sequencer_clear_branch(&resumed.ok, NORTH).kind == tubes_NothingOrUnknownBranch_ok);
  run_for(&resumed.ok, &plant, 5 * MINUTE);
  EXPECT(plant.litres_delivered[tubes_Kind_food] == 500 && plant.litres_delivered[tubes_Kind_paper] == 500);
  tubes_drop_Sequencer(&resumed.ok);
}

static void test_a_restart_remembers_levels_and_faults(void) {
  tubes_Sequencer sequencer = new_sequencer(district_branches, district_inlets);
  Plant plant = plant_new(12 * HOUR);
  plant.inlets[SOUTH_PAPER].level_percent = 60;
  run_for(&sequencer, &plant, SECOND);

  tubes_BranchState states[BRANCH_COUNT];
  uint8_t levels[INLET_COUNT];
  memcpy(states, tubes_Sequencer_branch_states(&sequencer).data, sizeof states);
  memcpy(levels, tubes_Sequencer_trusted_levels(&sequencer).data, sizeof levels);
  tubes_Fault fault = {.kind = tubes_Fault_inlet_stuck, .inlet_stuck = YARD_FOOD};
  tubes_drop_Sequencer(&sequencer);

  tubes_Settings settings = tubes_default_settings();
  tubes_SequencerOrBadSetup resumed = tubes_Sequencer_resume_in_full(district_branches, district_inlets, &settings,
    (tubes_BranchStateSlice){states, BRANCH_COUNT}, (tubes_Bytes){levels, INLET_COUNT}, (tubes_FaultSlice){&fault, 1});
  EXPECT(resumed.kind == tubes_SequencerOrBadSetup_ok);

  plant.inlets[SOUTH_PAPER].level_percent = 0;
  plant.inlets[YARD_FOOD].level_percent = 100;
  EXPECT(run_for(&resumed.ok, &plant, SECOND).diverter.value == tubes_Kind_paper);
  EXPECT(tubes_Sequencer_branch_states(&resumed.ok).data[SOUTH].litres == 300);
  EXPECT(is_held(run_for(&resumed.ok, &plant, 5 * MINUTE), tubes_Hold_fault));
  tubes_drop_Sequencer(&resumed.ok);
}

static void test_an_operator_deals_with_faults_and_mixed_waste(void) {
  tubes_Sequencer sequencer = new_sequencer(district_branches, district_inlets);
  Plant plant = plant_new(12 * HOUR);
  plant.inlets[NORTH_PAPER].level_percent = 100;

  // The plant never gets these instructions, so nothing confirms them.
  for (; plant.uptime < MINUTE; plant.uptime += SECOND) {
    tubes_Report report = plant_read(&plant);
    tubes_Sequencer_step(&sequencer, &report);
  }
  tubes_FaultSlice faults = tubes_Sequencer_current_faults(&sequencer);
  EXPECT(faults.size == 1 && faults.data[0].kind == tubes_Fault_diverter_stuck);
  tubes_Sequencer_reset_faults(&sequencer);
  EXPECT(tubes_Sequencer_current_faults(&sequencer).size == 0);

  plant.inlets[YARD_FOOD].valve = plant.inlets[SOUTH_PAPER].valve = tubes_Valve_open;
  EXPECT(is_held(run_for(&sequencer, &plant, 2 * MINUTE), tubes_Hold_mixed_waste));
  tubes_Sequencer_write_off_mixed_waste(&sequencer);
  EXPECT(run_for(&sequencer, &plant, SECOND).diverter.value == tubes_Kind_other);
  tubes_drop_Sequencer(&sequencer);
}

static void test_an_inlet_that_stays_full_is_warned_of(void) {
  tubes_Sequencer sequencer = new_sequencer(district_branches, district_inlets);
  Plant plant = plant_new(12 * HOUR);
  while (plant.uptime < 35 * MINUTE) {
    plant.inlets[YARD_FOOD].level_percent = 100;
    run_for(&sequencer, &plant, SECOND);
  }
  tubes_IntSlice unemptied = tubes_Sequencer_unemptied_inlets(&sequencer);
  EXPECT(unemptied.size == 1 && unemptied.data[0] == YARD_FOOD);
  tubes_drop_Sequencer(&sequencer);
}

static void test_a_restart_remembers_ages_and_requests(void) {
  tubes_Settings settings = tubes_default_settings();
  settings.age_limits.food = (tubes_DurationOrNone){true, 2 * HOUR};
  tubes_SequencerOrBadSetup made = tubes_Sequencer_new(district_branches, district_inlets, &settings);
  EXPECT(made.kind == tubes_SequencerOrBadSetup_ok);
  Plant plant = plant_new(12 * HOUR);
  plant.inlets[YARD_FOOD].level_percent = plant.inlets[SOUTH_PAPER].level_percent = 10;
  run_for(&made.ok, &plant, HOUR + SECOND);
  EXPECT(tubes_Sequencer_request_inlet(&made.ok, INLET_COUNT).kind == tubes_NothingOrUnknownInlet_failed);
  EXPECT(tubes_Sequencer_request_inlet(&made.ok, NORTH_PAPER).kind == tubes_NothingOrUnknownInlet_ok);
  EXPECT(tubes_Sequencer_request_inlet(&made.ok, SOUTH_PAPER).kind == tubes_NothingOrUnknownInlet_ok);
  EXPECT(tubes_Sequencer_withdraw_request(&made.ok, NORTH_PAPER).kind == tubes_NothingOrUnknownInlet_ok);

  tubes_DurationOrNoneSlice ages = tubes_Sequencer_inlet_ages(&made.ok);
  EXPECT(ages.data[YARD_FOOD].value == HOUR && !ages.data[NORTH_PAPER].is_some);
  tubes_SequencerOrBadSetup resumed = tubes_Sequencer_resume_with_ages_and_requests(district_branches, district_inlets,
    &settings, tubes_Sequencer_branch_states(&made.ok), tubes_Sequencer_trusted_levels(&made.ok),
    tubes_Sequencer_current_faults(&made.ok), ages, tubes_Sequencer_standing_requests(&made.ok));
  EXPECT(resumed.kind == tubes_SequencerOrBadSetup_ok);
  tubes_drop_Sequencer(&made.ok);

  plant.uptime = 0;
  EXPECT(!run_for(&resumed.ok, &plant, HOUR).air_valve.is_some);
  EXPECT(plant.litres_delivered[tubes_Kind_paper] == 50 && plant.litres_delivered[tubes_Kind_food] == 0);
  EXPECT(tubes_Sequencer_standing_requests(&resumed.ok).size == 0);
  EXPECT(run_for(&resumed.ok, &plant, SECOND).air_valve.value == YARD);
  tubes_drop_Sequencer(&resumed.ok);
}

static void test_a_silent_inlet_stays_out_of_service_after_a_restart(void) {
  tubes_Sequencer sequencer = new_sequencer(district_branches, district_inlets);
  Plant plant = plant_new(12 * HOUR);
  plant.inlets[YARD_FOOD].level_percent = plant.inlets[SOUTH_PAPER].level_percent = 80;
  EXPECT(tubes_Sequencer_take_out_of_service(&sequencer, INLET_COUNT).kind == tubes_NothingOrUnknownInlet_failed);
  EXPECT(tubes_Sequencer_take_out_of_service(&sequencer, YARD_FOOD).kind == tubes_NothingOrUnknownInlet_ok);

  tubes_Sequencer resumed = restart(&sequencer, district_branches, district_inlets);
  tubes_IntSlice out = tubes_Sequencer_inlets_out_of_service(&resumed);
  EXPECT(out.size == 1 && out.data[0] == YARD_FOOD);
  while (plant.uptime < 5 * MINUTE) {
    plant.inlets[YARD_FOOD].valve = tubes_Valve_unknown;
    tubes_Report report = plant_read(&plant);
    tubes_Instructions orders = tubes_Sequencer_step(&resumed, &report);
    plant.inlets[YARD_FOOD].valve = tubes_Valve_closed;
    plant_obey(&plant, &orders);
  }
  EXPECT(plant.litres_delivered[tubes_Kind_paper] == 400 && plant.litres_delivered[tubes_Kind_food] == 0);

  EXPECT(tubes_Sequencer_put_back_in_service(&resumed, YARD_FOOD).kind == tubes_NothingOrUnknownInlet_ok);
  run_for(&resumed, &plant, 5 * MINUTE);
  EXPECT(plant.litres_delivered[tubes_Kind_food] == 400);
  tubes_drop_Sequencer(&resumed);
}

// The planner's worst case, in a network far larger than a district's: every inlet is due, and each
// is at the end of a long chain of branches that's blocked at the station. They're either all full,
// or all empty and requested. Then they all lose their signals and are taken out of service.
static void test_a_large_network_is_planned_between_two_reports(bool are_requested) {
  enum { BRANCHES = 1000, INLETS = 10000, STEPS = 20 };
  static tubes_Branch branches[BRANCHES];
  static tubes_Valve air_valves[BRANCHES];
  static tubes_Inlet inlets[INLETS];
  static tubes_InletReport levels[INLETS];
  for (int i = 0; i < BRANCHES; i++) {
    branches[i] = (tubes_Branch){.parent = {i > 0, i - 1}, .flush_time = MINUTE};
    air_valves[i] = tubes_Valve_closed;
  }
  for (int i = 0; i < INLETS; i++) {
    inlets[i] = (tubes_Inlet){.branch = BRANCHES - 1, .kind = tubes_Kind_food, .capacity_litres = 500};
    levels[i] = (tubes_InletReport){.level_percent = are_requested ? 0 : 100, .valve = tubes_Valve_closed};
  }

  tubes_Sequencer sequencer = new_sequencer((tubes_BranchSlice){branches, BRANCHES}, (tubes_InletSlice){inlets, INLETS});
  Plant plant = plant_new(12 * HOUR);
  tubes_Report report = plant_read(&plant);
  report.inlets = (tubes_InletReportList){.data = levels, .size = INLETS};
  report.air_valves = (tubes_ValveList){.data = air_valves, .size = BRANCHES};

  for (int i = 0; are_requested && i < INLETS; i++) tubes_Sequencer_request_inlet(&sequencer, i);

  clock_t began = clock();
  tubes_Sequencer_suspect_blockage(&sequencer, 0);
  for (int i = 0; i < STEPS; i++) EXPECT(is_held(tubes_Sequencer_step(&sequencer, &report), tubes_Hold_blockage));
  tubes_Sequencer_clear_branch(&sequencer, 0);
  EXPECT(tubes_Sequencer_step(&sequencer, &report).air_valve.value == BRANCHES - 1);

  double seconds_per_step = (double)(clock() - began) / CLOCKS_PER_SEC / (STEPS + 1);
  printf("%d %s inlets: %.1f ms a step at worst\n", INLETS, are_requested ? "requested" : "full", seconds_per_step * 1000);
  EXPECT(seconds_per_step < 1);

  began = clock();
  for (int i = INLETS - 1; i >= 0; i--) {
    levels[i].valve = tubes_Valve_unknown;
    tubes_Sequencer_take_out_of_service(&sequencer, i);
  }
  sequencer = restart(&sequencer, (tubes_BranchSlice){branches, BRANCHES}, (tubes_InletSlice){inlets, INLETS});
  printf("  taken out and resumed in %.0f ms\n", (double)(clock() - began) / CLOCKS_PER_SEC * 1000);

  began = clock();
  for (int i = 0; i < STEPS; i++) EXPECT(!tubes_Sequencer_step(&sequencer, &report).hold.is_some);
  seconds_per_step = (double)(clock() - began) / CLOCKS_PER_SEC / STEPS;
  printf("  out of service: %.1f ms a step\n", seconds_per_step * 1000);
  EXPECT(seconds_per_step < 1);
  tubes_drop_Sequencer(&sequencer);
}

int main(void) {
  test_bad_setup_is_refused();
  test_an_empty_report_stops_the_equipment();
  test_a_restart_remembers_waste_and_blockages();
  test_a_restart_remembers_levels_and_faults();
  test_an_operator_deals_with_faults_and_mixed_waste();
  test_an_inlet_that_stays_full_is_warned_of();
  test_a_restart_remembers_ages_and_requests();
  test_a_silent_inlet_stays_out_of_service_after_a_restart();
  test_a_large_network_is_planned_between_two_reports(false);
  test_a_large_network_is_planned_between_two_reports(true);
}
