// The station's pathfinder: the shortest legal drives for one truck through a town.
//
// Junctions and streets are numbered from 0. Running out of memory aborts.
#ifndef PATHFINDER_H
#define PATHFINDER_H

#include <stdbool.h>
#include <stddef.h>
#include <stdint.h>

#define PF_NONE SIZE_MAX
#define PF_ANY_WIDTH INT64_MAX

typedef struct {
  size_t from, to;
  uint32_t meters;
  bool is_one_way;
  int64_t max_width_cm;
  bool is_listed;
} pf_street;

// One pass along a street: twice the street's number, plus 1 if it goes from `to` to `from`.
typedef size_t pf_leg;
static inline size_t pf_street_of(pf_leg leg) { return leg / 2; }
static inline bool pf_is_reversed(pf_leg leg) { return leg % 2 == 1; }

// Begin with {0}, and free `legs` when you're done.
typedef struct {
  pf_leg *legs;
  size_t count, capacity;
} pf_route;

// A map is also its searches' scratch space, so only one thread may use it at a time.
typedef struct pf_map pf_map;

// Copies the streets, whose ends have to be less than `junction_count`.
pf_map *pf_open(size_t junction_count, const pf_street *streets, size_t street_count,
                int64_t truck_width_cm);
void pf_close(pf_map *map);
size_t pf_junction_count(const pf_map *map);

typedef bool pf_goal(size_t junction, void *context);

// Appends to `route` the shortest legal drive from any of `starts` to any goal, and returns the
// goal that it ends at. If there's no such drive, it appends nothing and returns PF_NONE.
size_t pf_drive_to_nearest(pf_map *map, const size_t *starts, size_t start_count,
                           pf_goal *is_goal, void *context, pf_route *route);

// The same, from one junction to another. Returns whether there's a drive.
bool pf_drive(pf_map *map, size_t from, size_t to, pf_route *route);

// Appends a tour from the station and back, which always heads for the nearest unchecked street.
// It leaves out the listed streets that the truck can't get to, or back from.
void pf_nearest_first_tour(pf_map *map, size_t station, pf_route *route);

#endif
