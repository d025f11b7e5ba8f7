#include "pathfinder.h"

#include <stdlib.h>

// The shortest drive to a junction that a search has found so far.
typedef struct {
  uint64_t search;  // A label from an earlier search is stale, so none has to be cleared.
  uint64_t meters;
  pf_leg last_leg;  // PF_NONE at a start
} label;

typedef struct {
  uint64_t meters;
  size_t junction;
} queued;

struct pf_map {
  size_t junction_count, street_count;
  pf_street *streets;
  int64_t truck_width_cm;

  // The legs that leave each junction, legal or not, as linked lists in the streets' order.
  pf_leg *first_exit, *next_exit;

  uint64_t search;
  label *labels;
  queued *heap;
  size_t heap_size;
};

static void *allocate(size_t count, size_t size) {
  void *memory = calloc(count ? count : 1, size);
  if (!memory) abort();
  return memory;
}

static pf_leg opposite(pf_leg leg) { return leg ^ 1; }

static size_t start_of(const pf_map *map, pf_leg leg) {
  const pf_street *street = &map->streets[pf_street_of(leg)];
  return pf_is_reversed(leg) ? street->to : street->from;
}

static size_t end_of(const pf_map *map, pf_leg leg) { return start_of(map, opposite(leg)); }

static bool is_legal(const pf_map *map, pf_leg leg) {
  const pf_street *street = &map->streets[pf_street_of(leg)];
  if (street->is_one_way && pf_is_reversed(leg)) return false;
  return map->truck_width_cm <= street->max_width_cm;
}

pf_map *pf_open(size_t junction_count, const pf_street *streets, size_t street_count,
                int64_t truck_width_cm) {
  pf_map *map = allocate(1, sizeof *map);
  map->junction_count = junction_count;
  map->street_count = street_count;
  map->truck_width_cm = truck_width_cm;
  map->streets = allocate(street_count, sizeof *map->streets);
  map->first_exit = allocate(junction_count, sizeof *map->first_exit);
  map->next_exit = allocate(2 * street_count, sizeof *map->next_exit);
  map->labels = allocate(junction_count, sizeof *map->labels);
  // A search queues a junction at most once as a start, and once for each leg that leads to it.
  map->heap = allocate(junction_count + 2 * street_count, sizeof *map->heap);

  for (size_t i = 0; i < street_count; i++) map->streets[i] = streets[i];
  for (size_t i = 0; i < junction_count; i++) map->first_exit[i] = PF_NONE;
  for (pf_leg leg = 2 * street_count; leg-- > 0;) {
    size_t start = start_of(map, leg);
    map->next_exit[leg] = map->first_exit[start];
    map->first_exit[start] = leg;
  }
  return map;
}

void pf_close(pf_map *map) {
  free(map->streets);
  free(map->first_exit);
  free(map->next_exit);
  free(map->labels);
  free(map->heap);
  free(map);
}

size_t pf_junction_count(const pf_map *map) { return map->junction_count; }

static bool comes_before(queued a, queued b) {
  return a.meters != b.meters ? a.meters < b.meters : a.junction < b.junction;
}

static void heap_push(pf_map *map, queued item) {
  size_t at = map->heap_size++;
  while (at > 0 && comes_before(item, map->heap[(at - 1) / 2])) {
    map->heap[at] = map->heap[(at - 1) / 2];
    at = (at - 1) / 2;
  }
  map->heap[at] = item;
}

static queued heap_pop(pf_map *map) {
  queued first = map->heap[0], last = map->heap[--map->heap_size];
  size_t at = 0;
  for (size_t child = 1; child < map->heap_size; child = 2 * at + 1) {
    if (child + 1 < map->heap_size && comes_before(map->heap[child + 1], map->heap[child])) child++;
    if (!comes_before(map->heap[child], last)) break;
    map->heap[at] = map->heap[child];
    at = child;
  }
  map->heap[at] = last;
  return first;
}

// Queues a drive to a junction, unless this search already has one that's as short.
static void offer(pf_map *map, size_t junction, uint64_t meters, pf_leg last_leg) {
  label *known = &map->labels[junction];
  if (known->search == map->search && known->meters <= meters) return;
  *known = (label){map->search, meters, last_leg};
  heap_push(map, (queued){meters, junction});
}

static void append(pf_route *route, pf_leg leg) {
  if (route->count == route->capacity) {
    route->capacity = route->capacity ? 2 * route->capacity : 16;
    route->legs = realloc(route->legs, route->capacity * sizeof *route->legs);
    if (!route->legs) abort();
  }
  route->legs[route->count++] = leg;
}

// Follows the labels back from `goal`, and appends their legs in the order of driving.
static void append_drive_to(const pf_map *map, size_t goal, pf_route *route) {
  size_t first = route->count;
  for (pf_leg leg = map->labels[goal].last_leg; leg != PF_NONE;
       leg = map->labels[start_of(map, leg)].last_leg) {
    append(route, leg);
  }
  for (size_t end = route->count; first + 1 < end; first++, end--) {
    pf_leg leg = route->legs[first];
    route->legs[first] = route->legs[end - 1];
    route->legs[end - 1] = leg;
  }
}

// Dijkstra's algorithm. It only visits the junctions that are nearer than the goal.
size_t pf_drive_to_nearest(pf_map *map, const size_t *starts, size_t start_count,
                           pf_goal *is_goal, void *context, pf_route *route) {
  map->search++;
  map->heap_size = 0;
  for (size_t i = 0; i < start_count; i++) offer(map, starts[i], 0, PF_NONE);

  while (map->heap_size > 0) {
    queued at = heap_pop(map);
    if (at.meters > map->labels[at.junction].meters) continue;
    if (is_goal(at.junction, context)) {
      append_drive_to(map, at.junction, route);
      return at.junction;
    }
    for (pf_leg leg = map->first_exit[at.junction]; leg != PF_NONE; leg = map->next_exit[leg]) {
      if (!is_legal(map, leg)) continue;
      offer(map, end_of(map, leg), at.meters + map->streets[pf_street_of(leg)].meters, leg);
    }
  }
  return PF_NONE;
}

static bool is_junction(size_t junction, void *wanted) { return junction == *(size_t *)wanted; }

bool pf_drive(pf_map *map, size_t from, size_t to, pf_route *route) {
  return pf_drive_to_nearest(map, &from, 1, is_junction, &to, route) != PF_NONE;
}

// Returns a flag for each junction, which is set if a legal drive leads from it to the station.
static bool *find_ways_home(const pf_map *map, size_t station) {
  bool *leads_home = allocate(map->junction_count, sizeof *leads_home);
  size_t *pending = allocate(map->junction_count, sizeof *pending), pending_count = 0;
  leads_home[station] = true;
  pending[pending_count++] = station;
  while (pending_count > 0) {
    size_t at = pending[--pending_count];
    for (pf_leg leg = map->first_exit[at]; leg != PF_NONE; leg = map->next_exit[leg]) {
      size_t neighbor = end_of(map, leg);
      if (leads_home[neighbor] || !is_legal(map, opposite(leg))) continue;
      leads_home[neighbor] = true;
      pending[pending_count++] = neighbor;
    }
  }
  free(pending);
  return leads_home;
}

typedef struct {
  const pf_map *map;
  bool *leads_home, *is_checked;
} checklist;

// The first leg from this junction that checks a listed street without stranding the truck.
static pf_leg unchecked_exit(const checklist *list, size_t junction) {
  const pf_map *map = list->map;
  for (pf_leg leg = map->first_exit[junction]; leg != PF_NONE; leg = map->next_exit[leg]) {
    size_t street = pf_street_of(leg);
    if (!map->streets[street].is_listed || list->is_checked[street]) continue;
    if (is_legal(map, leg) && list->leads_home[end_of(map, leg)]) return leg;
  }
  return PF_NONE;
}

static bool has_unchecked_exit(size_t junction, void *list) {
  return unchecked_exit(list, junction) != PF_NONE;
}

void pf_nearest_first_tour(pf_map *map, size_t station, pf_route *route) {
  checklist list = {map, find_ways_home(map, station), allocate(map->street_count, sizeof(bool))};
  size_t at = station, next;
  while ((next = pf_drive_to_nearest(map, &at, 1, has_unchecked_exit, &list, route)) != PF_NONE) {
    pf_leg leg = unchecked_exit(&list, next);
    list.is_checked[pf_street_of(leg)] = true;
    append(route, leg);
    at = end_of(map, leg);
  }
  if (!pf_drive(map, at, station, route)) abort();  // Each street was chosen to lead home.
  free(list.leads_home);
  free(list.is_checked);
}
