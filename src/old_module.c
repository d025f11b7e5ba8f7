// Answers the port in old_module.stet with the station's pathfinder.
// files: legacy
// cc: -Ilegacy legacy/pathfinder.c
#include <stdlib.h>
#include "pathfinder.h"
#include "stet.h"

// The pathfinder knows nothing of closed streets, so it's told that they have no room at all.
static int64_t max_width_cm(Street street) {
  if (street.is_closed) return 0;
  return street.max_width.is_some ? street.max_width.value.units : PF_ANY_WIDTH;
}

static Pathfinder *old_module_Pathfinder_open(Town town) {
  pf_street *streets = stet_allocate(town.streets.size * sizeof *streets);
  for (size_t i = 0; i < town.streets.size; i++) {
    Street street = town.streets.data[i];
    streets[i] = (pf_street){
        .from = street.from,
        .to = street.to,
        .meters = street.meters,
        .is_one_way = street.is_one_way,
        .max_width_cm = max_width_cm(street),
        .is_listed = street.is_listed,
    };
  }
  return (Pathfinder *)pf_open(town.junctions.size, streets, town.streets.size,
                               town.truck_width.units);
}

static void old_module_free_Pathfinder(Pathfinder *self) { pf_close((pf_map *)self); }

// The pathfinder trusts its callers, and a junction that isn't on its map is a bug in ours.
static size_t checked_junction(const pf_map *map, int64_t junction) {
  if ((size_t)junction >= pf_junction_count(map)) abort();
  return junction;
}

// Copies a route's legs for Stet, and frees it.
static LegList take_legs(pf_route route) {
  LegList legs = {stet_allocate(route.count * sizeof *legs.data), route.count};
  for (size_t i = 0; i < route.count; i++) {
    pf_leg leg = route.legs[i];
    legs.data[i] = (Leg){.street = pf_street_of(leg), .is_reversed = pf_is_reversed(leg)};
  }
  free(route.legs);
  return legs;
}

static LegListOrNone old_module_Pathfinder_drive(Pathfinder *self, int64_t from, int64_t to) {
  pf_map *map = (pf_map *)self;
  pf_route route = {0};
  bool is_found = pf_drive(map, checked_junction(map, from), checked_junction(map, to), &route);
  return (LegListOrNone){is_found, take_legs(route)};
}

static bool ask_stet(size_t junction, void *is_goal) {
  return call_PathfinderDriveToNearestIsGoal(is_goal, junction);
}

static LegListOrNone old_module_Pathfinder_drive_to_nearest(
    Pathfinder *self, IntList from, PathfinderDriveToNearestIsGoal *is_goal) {
  pf_map *map = (pf_map *)self;
  size_t *starts = stet_allocate(from.size * sizeof *starts);
  for (size_t i = 0; i < from.size; i++) starts[i] = checked_junction(map, from.data[i]);

  pf_route route = {0};
  size_t goal = pf_drive_to_nearest(map, starts, from.size, ask_stet, is_goal, &route);
  return (LegListOrNone){goal != PF_NONE, take_legs(route)};
}

static LegList old_module_Pathfinder_nearest_first_tour(Pathfinder *self, int64_t station) {
  pf_map *map = (pf_map *)self;
  pf_route route = {0};
  pf_nearest_first_tour(map, checked_junction(map, station), &route);
  return take_legs(route);
}
