#include "plant.h"

enum { CONTAINER_LITRES = 30000, FULL_AIR_SPEED = 2200, CARRYING_AIR_SPEED = 1800 };
enum { AIR_SPEED_STEP = 550, SECONDS_PER_BRANCH = 12 };

static const tubes_Branch branches[BRANCH_COUNT] = {
  [MAIN_PIPE] = {.parent = {.is_some = false}, .flush_time = 20 * SECOND},
  [NORTH] = {.parent = {true, MAIN_PIPE}, .flush_time = 30 * SECOND},
  [YARD] = {.parent = {true, NORTH}, .flush_time = 40 * SECOND},
  [SOUTH] = {.parent = {true, MAIN_PIPE}, .flush_time = 30 * SECOND},
};

static const tubes_Inlet inlets[INLET_COUNT] = {
  {.branch = NORTH, .kind = tubes_Kind_food, .distance_metres = 300, .capacity_litres = 500},
  {.branch = NORTH, .kind = tubes_Kind_food, .distance_metres = 200, .capacity_litres = 500},
  {.branch = NORTH, .kind = tubes_Kind_paper, .distance_metres = 200, .capacity_litres = 500},
  {.branch = YARD, .kind = tubes_Kind_food, .distance_metres = 400, .capacity_litres = 500},
  {.branch = SOUTH, .kind = tubes_Kind_food, .distance_metres = 250, .capacity_litres = 500},
  {.branch = SOUTH, .kind = tubes_Kind_paper, .distance_metres = 250, .capacity_litres = 500},
  {.branch = MAIN_PIPE, .kind = tubes_Kind_other, .distance_metres = 100, .capacity_litres = 500},
};

const tubes_BranchSlice district_branches = {branches, BRANCH_COUNT};
const tubes_InletSlice district_inlets = {inlets, INLET_COUNT};

Plant plant_new(tubes_Duration time_of_day) {
  Plant plant = {.time_of_day = time_of_day, .plugged_branch = NO_PLUG};
  for (int i = 0; i < INLET_COUNT; i++) plant.inlets[i].valve = tubes_Valve_closed;
  for (int i = 0; i < BRANCH_COUNT; i++) plant.air_valves[i] = tubes_Valve_closed;
  return plant;
}

static tubes_Container container(const Plant *plant, tubes_Kind kind) {
  return (tubes_Container){.is_docked = true, .free_litres = CONTAINER_LITRES - plant->litres_delivered[kind]};
}

tubes_Report plant_read(Plant *plant) {
  return (tubes_Report){
    .uptime = plant->uptime,
    .time_of_day = plant->time_of_day,
    .inlets = {.data = plant->inlets, .size = INLET_COUNT},
    .air_valves = {.data = plant->air_valves, .size = BRANCH_COUNT},
    .diverter = plant->diverter,
    .air_speed = {true, (uint16_t)plant->air_speed},
    .containers = {
      .food = container(plant, tubes_Kind_food),
      .paper = container(plant, tubes_Kind_paper),
      .other = container(plant, tubes_Kind_other),
    },
  };
}

static void move_valve(tubes_Valve *valve, int id, tubes_IntOrNone to_open) {
  tubes_Valve target = to_open.is_some && to_open.value == id ? tubes_Valve_open : tubes_Valve_closed;
  *valve = *valve == target || *valve == tubes_Valve_moving ? target : tubes_Valve_moving;
}

static void move_diverter(Plant *plant, tubes_KindOrNone target) {
  if (!target.is_some || (plant->diverter.is_some && plant->diverter.value == target.value)) return;
  plant->diverter = plant->diverter.is_some ? (tubes_KindOrNone){.is_some = false} : target;
}

// The branch that this one feeds into, or -1 for the station.
static int parent_of(int branch) {
  return branches[branch].parent.is_some ? (int)branches[branch].parent.value : -1;
}

static bool can_draw_air(const Plant *plant, int branch) {
  for (int at = branch; at >= 0; at = parent_of(at)) {
    if (at == plant->plugged_branch) return false;
  }
  return plant->air_valves[branch] == tubes_Valve_open;
}

static void blow(Plant *plant, bool is_fan_on) {
  bool has_air = false;
  for (int i = 0; i < BRANCH_COUNT; i++) has_air |= can_draw_air(plant, i);

  int target = is_fan_on && has_air ? FULL_AIR_SPEED : 0;
  if (plant->air_speed < target) plant->air_speed += AIR_SPEED_STEP;
  if (plant->air_speed > target) plant->air_speed -= AIR_SPEED_STEP;
}

static void drop_waste(Plant *plant, int id) {
  tubes_InletReport *inlet = &plant->inlets[id];
  if (inlet->valve == tubes_Valve_closed || inlet->level_percent == 0) return;

  plant->litres_in_pipe[inlets[id].kind] += inlets[id].capacity_litres * inlet->level_percent / 100;
  inlet->level_percent = 0;
  plant->seconds_to_station = 0;
  for (int at = (int)inlets[id].branch; at >= 0; at = parent_of(at)) {
    plant->seconds_to_station += SECONDS_PER_BRANCH;
  }
}

static void carry_waste(Plant *plant) {
  if (plant->seconds_to_station == 0 || plant->air_speed < CARRYING_AIR_SPEED) return;
  if (--plant->seconds_to_station > 0) return;

  for (int kind = 0; kind < KIND_COUNT; kind++) {
    if (plant->litres_in_pipe[kind] == 0) continue;
    if (!plant->diverter.is_some || plant->diverter.value != kind) plant->is_contaminated = true;
    plant->litres_delivered[kind] += plant->litres_in_pipe[kind];
    plant->litres_in_pipe[kind] = 0;
  }
}

void plant_obey(Plant *plant, const tubes_Instructions *orders) {
  for (int i = 0; i < INLET_COUNT; i++) move_valve(&plant->inlets[i].valve, i, orders->inlet);
  for (int i = 0; i < BRANCH_COUNT; i++) move_valve(&plant->air_valves[i], i, orders->air_valve);
  move_diverter(plant, orders->diverter);
  blow(plant, orders->is_fan_on);
  for (int i = 0; i < INLET_COUNT; i++) drop_waste(plant, i);
  carry_waste(plant);
  plant->uptime += SECOND;
  plant->time_of_day = (plant->time_of_day + SECOND) % (24 * HOUR);
}
