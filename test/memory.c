// Calls the C module through its glue, as Stet does, for memory.sh to run under the sanitizers.
// It only looks at memory. src/old_module.tests checks the answers.
#include <assert.h>
#include <stdio.h>

#include "old_module.c"

size_t __sanitizer_get_current_allocated_bytes(void);

// Stet frees what the glue allocates when a call ends. Each block here is just as large as was
// asked for, so that an overrun is noticed.
static void *blocks[8];
static size_t block_count;

static void *stet_allocate(size_t size) {
  assert(block_count < sizeof blocks / sizeof *blocks);
  return blocks[block_count++] = calloc(size, 1);
}

static void end_call(void) {
  while (block_count > 0) free(blocks[--block_count]);
}

struct PathfinderDriveToNearestIsGoal { int64_t goal; };

static bool call_PathfinderDriveToNearestIsGoal(PathfinderDriveToNearestIsGoal *self, int64_t at) {
  return at == self->goal;
}

static uint64_t below(uint64_t limit) {
  static uint64_t state = 1;
  state = state * 6364136223846793005u + 1442695040888963407u;
  return (state >> 32) % limit;
}

static Town new_town(size_t junction_count, size_t street_count) {
  return (Town){.junctions.size = junction_count,
                .streets = {calloc(street_count, sizeof(Street)), street_count},
                .truck_width = {250}};
}

static Town tangle(size_t junction_count, size_t street_count) {
  Town town = new_town(junction_count, street_count);
  uint32_t longest = below(2) ? UINT32_MAX : 3;
  for (size_t i = 0; i < street_count; i++) {
    Street *street = &town.streets.data[i];
    street->from = below(junction_count);
    street->to = below(junction_count);
    street->meters = 1 + below(longest);
    street->is_one_way = below(3) == 0;
    street->max_width = (MetersOrNone){below(8) == 0, {249}};
    street->is_listed = below(2);
  }
  return town;
}

// Each street is shorter than the one before, so a search queues the same junction for all of them.
static Town bundle(size_t street_count) {
  Town town = new_town(2, street_count);
  for (size_t i = 0; i < street_count; i++) {
    town.streets.data[i] = (Street){.from = 0, .to = 1, .meters = UINT32_MAX - i};
  }
  return town;
}

// One long road, so that a route has to grow many times.
static Town road(size_t street_count) {
  Town town = new_town(street_count + 1, street_count);
  for (size_t i = 0; i < street_count; i++) {
    town.streets.data[i] = (Street){.from = i, .to = i + 1, .meters = 1, .is_listed = true};
  }
  return town;
}

static void expect_call_leaves(size_t held, Town town, LegList legs) {
  for (size_t i = 0; i < legs.size; i++) assert((size_t)legs.data[i].street < town.streets.size);
  end_call();
  assert(__sanitizer_get_current_allocated_bytes() == held);
}

// A map's size is in proportion to its town's, no call adds to it, and closing it frees it all.
static void exercise(Town town) {
  size_t junction_count = town.junctions.size;
  int64_t *starts = calloc(3 * junction_count, sizeof *starts);
  size_t before = __sanitizer_get_current_allocated_bytes();
  Pathfinder *map = old_module_Pathfinder_open(town);
  end_call();
  size_t held = __sanitizer_get_current_allocated_bytes();
  assert(before < held && held - before <= 256 + 50 * junction_count + 100 * town.streets.size);

  for (int round = 0; round < 5; round++) {
    int64_t from = round == 0 ? 0 : below(junction_count), to = below(junction_count);
    expect_call_leaves(held, town, old_module_Pathfinder_drive(map, from, to).value);
    expect_call_leaves(held, town, old_module_Pathfinder_nearest_first_tour(map, from));

    // There may be no start, or the same one many times. With no goal, it searches everywhere.
    IntList some = {starts, round == 0 ? 0 : below(3 * junction_count + 1)};
    for (size_t i = 0; i < some.size; i++) starts[i] = below(junction_count);
    PathfinderDriveToNearestIsGoal goal = {round % 2 ? -1 : to};
    expect_call_leaves(held, town, old_module_Pathfinder_drive_to_nearest(map, some, &goal).value);
  }

  old_module_free_Pathfinder(map);
  assert(__sanitizer_get_current_allocated_bytes() == before);
  free(starts);
  free(town.streets.data);
}

int main(void) {
  for (size_t junctions = 1; junctions <= 40; junctions++) {
    for (size_t streets = 0; streets <= 80; streets++) exercise(tangle(junctions, streets));
  }
  exercise(tangle(2000, 5000));
  exercise(bundle(5000));
  exercise(road(100000));
  puts("no memory errors or leaks");
}
