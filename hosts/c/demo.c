// A station's control loop, for one simulated morning on which the north branch is blocked.
#include <stdio.h>
#include <string.h>
#include "plant.h"

static const char *const kind_names[KIND_COUNT] = {"food", "paper", "other"};
static const char *const branch_names[BRANCH_COUNT] = {"main", "north", "yard", "south"};

static void print_time(const Plant *plant) {
  int seconds = (int)(plant->time_of_day / SECOND);
  printf("%02d:%02d:%02d  ", seconds / 3600, seconds / 60 % 60, seconds % 60);
}

typedef struct { char text[80]; } Reason;

#define SAY(...) snprintf(reason.text, sizeof reason.text, __VA_ARGS__)

static Reason describe_fault(tubes_Fault fault) {
  Reason reason = {""};
  switch (fault.kind) {
    case tubes_Fault_inlet_stuck: SAY("inlet %d is stuck", (int)fault.inlet_stuck); break;
    case tubes_Fault_air_valve_stuck: SAY("air valve stuck in %s", branch_names[fault.air_valve_stuck]); break;
    case tubes_Fault_diverter_stuck: SAY("diverter can't reach %s", kind_names[fault.diverter_stuck]); break;
    case tubes_Fault_runs_cut_short: SAY("runs keep stopping in %s", branch_names[fault.runs_cut_short]); break;
    case tubes_Fault_container_stops_runs:
      SAY("the %s container keeps stopping runs", kind_names[fault.container_stops_runs]);
      break;
    default: SAY("fault %d in tubes.h", fault.kind);
  }
  return reason;
}

// No two holds read the same, and the text is empty if there's none.
static Reason describe_hold(tubes_HoldOrNone held) {
  Reason reason = {""};
  if (!held.is_some) return reason;

  tubes_Hold hold = held.value;
  switch (hold.kind) {
    case tubes_Hold_quiet_hours: SAY("quiet hours"); break;
    case tubes_Hold_blockage: SAY("blockage suspected in %s", branch_names[hold.blockage]); break;
    case tubes_Hold_other_waste: SAY("other waste in %s", branch_names[hold.other_waste]); break;
    case tubes_Hold_no_room: SAY("no room for %s", kind_names[hold.no_room]); break;
    case tubes_Hold_fault: return describe_fault(hold.fault);
    case tubes_Hold_inlet_not_closed: SAY("inlet %d isn't closed", (int)hold.inlet_not_closed); break;
    case tubes_Hold_air_valve_out_of_place:
      SAY("air valve out of place in %s", branch_names[hold.air_valve_out_of_place]);
      break;
    default: SAY("reason %d in tubes.h", hold.kind);
  }
  return reason;
}

static void print_changes(const Plant *plant, const tubes_Instructions *last, const tubes_Instructions *next) {
  if (next->air_valve.is_some && !last->air_valve.is_some) {
    print_time(plant);
    printf("run: %s from %s\n", kind_names[next->diverter.value], branch_names[next->air_valve.value]);
  }
  if (next->inlet.is_some && !last->inlet.is_some) {
    print_time(plant);
    printf("  open inlet %d\n", (int)next->inlet.value);
  }
  Reason reason = describe_hold(next->hold);
  if (next->hold.is_some && strcmp(reason.text, describe_hold(last->hold).text) != 0) {
    print_time(plant);
    printf("held: %s\n", reason.text);
  }
}

// Returns 0 if all went well.
static int play_morning(tubes_Sequencer *sequencer) {
  Plant plant = plant_new(6 * HOUR + 55 * MINUTE);
  for (int i = 0; i < INLET_COUNT; i++) plant.inlets[i].level_percent = 80;
  plant.plugged_branch = NORTH;

  tubes_Instructions last = {0};
  while (plant.time_of_day < 7 * HOUR + 30 * MINUTE) {
    if (plant.time_of_day == 7 * HOUR + 15 * MINUTE) {
      plant.plugged_branch = NO_PLUG;
      if (tubes_Sequencer_clear_branch(sequencer, NORTH).kind != tubes_NothingOrUnknownBranch_ok) return 1;
      print_time(&plant);
      puts("the crew has cleared north");
    }

    tubes_Report report = plant_read(&plant);
    tubes_Instructions orders = tubes_Sequencer_step(sequencer, &report);
    // A real station saves its branch states, levels, faults, ages, requests and inlets out of service here.
    // README.md says when.
    print_changes(&plant, &last, &orders);
    plant_obey(&plant, &orders);
    last = orders;
  }

  for (int kind = 0; kind < KIND_COUNT; kind++) {
    printf("%s: %u litres\n", kind_names[kind], (unsigned)plant.litres_delivered[kind]);
  }
  return plant.is_contaminated;
}

int main(void) {
  tubes_Settings settings = tubes_default_settings();
  tubes_SequencerOrBadSetup made = tubes_Sequencer_new(district_branches, district_inlets, &settings);
  if (made.kind != tubes_SequencerOrBadSetup_ok) {
    fputs("The network or the settings were refused.\n", stderr);
    return 1;
  }

  int status = play_morning(&made.ok);
  tubes_drop_Sequencer(&made.ok);
  return status;
}
