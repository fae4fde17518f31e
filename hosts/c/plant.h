// A simulated district. In a real station, `plant_read` and `plant_obey` are the equipment links.
#ifndef PLANT_H
#define PLANT_H
#include "tubes.h"

#define SECOND INT64_C(1000000)
#define MINUTE (60 * SECOND)
#define HOUR (60 * MINUTE)

enum { MAIN_PIPE, NORTH, YARD, SOUTH, BRANCH_COUNT };
enum { INLET_COUNT = 7, KIND_COUNT = 3, NO_PLUG = -1 };

extern const tubes_BranchSlice district_branches;
extern const tubes_InletSlice district_inlets;

typedef struct {
  tubes_Duration uptime, time_of_day;
  tubes_InletReport inlets[INLET_COUNT];
  tubes_Valve air_valves[BRANCH_COUNT];
  tubes_KindOrNone diverter;
  int air_speed;
  int plugged_branch;
  uint32_t litres_in_pipe[KIND_COUNT], litres_delivered[KIND_COUNT];
  int seconds_to_station;
  // Set for good if waste ever reaches the wrong container.
  bool is_contaminated;
} Plant;

Plant plant_new(tubes_Duration time_of_day);

// The report points into the plant, so use it before the plant changes.
tubes_Report plant_read(Plant *plant);

// Follows the instructions for one second.
void plant_obey(Plant *plant, const tubes_Instructions *orders);
#endif
