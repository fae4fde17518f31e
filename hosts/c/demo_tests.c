// Tests what the demo prints. Its argument names a scratch file to print to.
#include <string.h>
#include "expect.h"

#define main demo_main
#include "demo.c"
#undef main

static const char *scratch_path;

static void start_capture(void) { EXPECT(freopen(scratch_path, "w+", stdout)); }

static const char *captured(void) {
  static char text[4096];
  rewind(stdout);
  text[fread(text, 1, sizeof text - 1, stdout)] = '\0';
  return text;
}

static void test_a_blockage_is_shown_when_quiet_hours_end(void) {
  tubes_Settings settings = tubes_default_settings();
  tubes_SequencerOrBadSetup made = tubes_Sequencer_new(district_branches, district_inlets, &settings);
  EXPECT(made.kind == tubes_SequencerOrBadSetup_ok);
  EXPECT(tubes_Sequencer_suspect_blockage(&made.ok, MAIN_PIPE).kind == tubes_NothingOrUnknownBranch_ok);

  start_capture();
  EXPECT(play_morning(&made.ok) == 0);
  const char *expected = "06:55:00  held: quiet hours\n07:00:00  held: blockage suspected in main\n";
  EXPECT(strncmp(captured(), expected, strlen(expected)) == 0);
  tubes_drop_Sequencer(&made.ok);
}

#define HOLD(name) {.kind = tubes_Hold_##name}
#define HOLD_FOR(name, value) {.kind = tubes_Hold_##name, .name = value}
#define FAULT(name, value) {.kind = tubes_Hold_fault, .fault = {.kind = tubes_Fault_##name, .name = value}}

// Every hold, and twice if it names a branch, an inlet or a kind.
static const tubes_Hold holds[] = {
  HOLD(quiet_hours), HOLD(mixed_waste), HOLD(diverter_out_of_place), HOLD(no_air_reading),
  HOLD(air_not_still), HOLD(late_report), HOLD(bad_report),
  HOLD_FOR(blockage, MAIN_PIPE), HOLD_FOR(blockage, NORTH),
  HOLD_FOR(other_waste, MAIN_PIPE), HOLD_FOR(other_waste, NORTH),
  HOLD_FOR(no_room, tubes_Kind_food), HOLD_FOR(no_room, tubes_Kind_paper),
  HOLD_FOR(inlet_not_closed, 0), HOLD_FOR(inlet_not_closed, 1),
  HOLD_FOR(air_valve_out_of_place, MAIN_PIPE), HOLD_FOR(air_valve_out_of_place, NORTH),
  FAULT(inlet_stuck, 0), FAULT(inlet_stuck, 1),
  FAULT(air_valve_stuck, MAIN_PIPE), FAULT(air_valve_stuck, NORTH),
  FAULT(diverter_stuck, tubes_Kind_food), FAULT(diverter_stuck, tubes_Kind_paper),
  FAULT(runs_cut_short, MAIN_PIPE), FAULT(runs_cut_short, NORTH),
  FAULT(container_stops_runs, tubes_Kind_food), FAULT(container_stops_runs, tubes_Kind_paper),
};

static const char *printed_for(tubes_HoldOrNone last, tubes_HoldOrNone next) {
  Plant plant = plant_new(12 * HOUR);
  start_capture();
  print_changes(&plant, &(tubes_Instructions){.hold = last}, &(tubes_Instructions){.hold = next});
  return captured();
}

static void test_a_hold_is_printed_unless_it_follows_itself(void) {
  enum { COUNT = sizeof holds / sizeof holds[0] };
  for (int next = 0; next < COUNT; next++) {
    char line[128];
    tubes_HoldOrNone hold = {true, holds[next]};
    snprintf(line, sizeof line, "%.127s", printed_for((tubes_HoldOrNone){.is_some = false}, hold));
    EXPECT(strstr(line, "held: "));
    for (int last = 0; last < COUNT; last++) {
      EXPECT(strcmp(printed_for((tubes_HoldOrNone){true, holds[last]}, hold), last == next ? "" : line) == 0);
    }
  }
}

int main(int argc, char **argv) {
  EXPECT(argc == 2);
  scratch_path = argv[1];
  test_a_hold_is_printed_unless_it_follows_itself();
  test_a_blockage_is_shown_when_quiet_hours_end();
}
