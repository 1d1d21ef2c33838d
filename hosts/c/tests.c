// Tests the library as C sees it.
#include <stdio.h>
#include <stdlib.h>
#include <string.h>
#include <time.h>
#include "combines.h"

#define EXPECT(condition) \
  do { if (!(condition)) { printf("%s:%d: FAILED: %s\n", __FILE__, __LINE__, #condition); exit(1); } } while (0)
#define OPEN {.kind = combines_Ground_open}
#define CROP(kg) {.kind = combines_Ground_crop, .crop = (kg)}

// Two cells of crop beside a lane, and one machine of each kind.
typedef struct {
  combines_Ground ground[6];
  combines_Field field;
  combines_Grower grower;
  combines_Harvester harvester;
  combines_Cart cart;
  combines_Truck truck;
  combines_Job job;
} Sample;

static void set_up(Sample *s) {
  *s = (Sample){
      .ground = {OPEN, OPEN, OPEN, OPEN, CROP(400), CROP(400)},
      .field = {.rows = 2, .columns = 3, .ground = {.data = s->ground, .size = 6}, .gate = {.row = 1}, .to_store_s = 60},
      .harvester = {.tank_kg = 1000, .spout = combines_Side_left, .unload_kg_per_s = 100,
                    .cutting_m_per_h = 7200, .driving_m_per_h = 18000, .turn_s = 3},
      .cart = {.capacity_kg = 3000, .unload_kg_per_s = 200, .driving_m_per_h = 36000},
      .truck = {.capacity_kg = 6000, .tip_s = 20},
      .job = {.strip_cm = 1000, .rain_in_s = 3600,
              .growers = {.data = &s->grower, .size = 1}, .fields = {.data = &s->field, .size = 1},
              .harvesters = {.data = &s->harvester, .size = 1}, .carts = {.data = &s->cart, .size = 1},
              .trucks = {.data = &s->truck, .size = 1}}};
}

static bool take_text_equal(combines_Text text, const char *expected) {
  bool is_equal = text.size == strlen(expected) && memcmp(text.data, expected, text.size) == 0;
  combines_drop_Text(&text);
  return is_equal;
}

static void add_moving_kg(void *total, const combines_Event *event) {
  if (event->move.kind == combines_Move_unload_moving) *(int64_t *)total += event->move.unload_moving.kg;
}

static void test_a_plan_and_its_moves(void) {
  Sample s;
  set_up(&s);
  int64_t moving_kg = 0;
  combines_OutcomeOrProblem result = combines_plan_moves(&s.job, add_moving_kg, &moving_kg);
  EXPECT(result.kind == combines_OutcomeOrProblem_ok);
  EXPECT(result.ok.cut_by_ms.is_some && result.ok.cut_by_ms.value == 10000 && result.ok.ended_ms == 100000);
  EXPECT(result.ok.growers.data[0].stored_kg == 800 && moving_kg == 500);
  EXPECT(result.ok.all_harvesters.idle_ms.data[combines_Cause_unloading] == 3000);
  EXPECT(s.ground[4].kind == combines_Ground_crop);  // The planner's own map isn't cut.
  combines_drop_Outcome(&result.ok);
}

static void test_a_first_truck(void) {
  Sample s;
  set_up(&s);
  s.job.trucks.size = 0;
  combines_ComparisonOrProblem result = combines_compare(&s.job, &s.cart, &s.truck);
  EXPECT(result.kind == combines_ComparisonOrProblem_ok);
  EXPECT(result.ok.as_it_is.growers.data[0].in_carts_kg == 800);
  EXPECT(result.ok.extra_truck.stored_kg == 800 && result.ok.extra_cart.stored_kg == 0);
  combines_drop_Comparison(&result.ok);
}

static void test_a_problem_is_named(void) {
  Sample s;
  set_up(&s);
  EXPECT(!combines_find_problem(&s.job).is_some);

  s.harvester.tank_kg = 399;
  combines_OutcomeOrProblem result = combines_plan(&s.job);
  EXPECT(result.kind == combines_OutcomeOrProblem_failed && result.failed.kind == combines_Problem_yield_over_tank);
  EXPECT(take_text_equal(combines_describe_problem(&result.failed),
                         "the crop at row 1, column 1 of field 0 yields more than a whole tank"));
  EXPECT(take_text_equal(combines_describe_cause(combines_Cause_cart_on_its_way), "cart on its way"));
  EXPECT(combines_Cause_not_ready == combines_cause_count - 1);
  EXPECT(take_text_equal(combines_describe_cause(combines_Cause_not_ready), "not ready"));
}

// The crop has been cut, and each machine starts with some of it.
static void test_replanning(void) {
  Sample s;
  set_up(&s);
  int64_t truck_kg = 2000;
  s.ground[4] = s.ground[5] = (combines_Ground)OPEN;
  s.harvester.start.is_some = s.cart.start.is_some = s.truck.start.is_some = true;
  s.harvester.start.value = (combines_HarvesterStart){.cell = {.row = 1, .column = 2}, .heading = combines_Heading_east, .kg = 800};
  s.cart.start.value = (combines_CartStart){.cell = {.row = 0, .column = 2}, .kg = 1000};
  s.truck.start.value = (combines_TruckStart){.place = {.kind = combines_TruckPlace_store}, .kg_by_grower = {.data = &truck_kg, .size = 1}};

  combines_JobOrProblem later = combines_job_at(&s.job, 50);
  EXPECT(later.kind == combines_JobOrProblem_ok && later.ok.rain_in_s == 3550);
  EXPECT(later.ok.carts.data[0].start.value.kg == 1800 && later.ok.trucks.data[0].start.value.ready_in_s == 30);

  later.ok.carts.data[0].start.value.ready_in_s = 100;
  combines_OutcomeOrProblem result = combines_plan(&later.ok);
  EXPECT(result.kind == combines_OutcomeOrProblem_ok && result.ok.ended_ms == 189000);
  EXPECT(result.ok.growers.data[0].stored_kg == 1800);
  EXPECT(result.ok.carts.data[0].idle_ms.data[combines_Cause_not_ready] == 100000);
  combines_drop_Outcome(&result.ok);

  later.ok.carts.data[0].start.value.kg = 3001;
  result = combines_plan(&later.ok);
  EXPECT(result.kind == combines_OutcomeOrProblem_failed && result.failed.kind == combines_Problem_bad_start);
  EXPECT(result.failed.bad_start.machine.kind == combines_Machine_cart);
  EXPECT(result.failed.bad_start.fault == combines_StartFault_overloaded);
  combines_drop_Job(&later.ok);

  later = combines_job_at(&s.job, 3601);
  EXPECT(later.kind == combines_JobOrProblem_failed);
  EXPECT(take_text_equal(combines_describe_problem(&later.failed), "that time is after the rain"));
}

// The cart has a leftover on the first gate, and the harvester waits for it in a neighbor's field.
static void test_carrying_on(void) {
  Sample s;
  set_up(&s);
  s.ground[4] = s.ground[5] = (combines_Ground)OPEN;
  int64_t both[] = {0, 1};
  combines_Grower neighbor = {.shares_with = {.data = both, .size = 2}}, growers[] = {neighbor, neighbor};
  combines_Field fields[] = {s.field, s.field};
  fields[1].grower = 1;
  fields[1].from_previous_s = 30;
  s.job.growers = (combines_GrowerList){.data = growers, .size = 2};
  s.job.fields = (combines_FieldList){.data = fields, .size = 2};
  s.harvester.start.is_some = s.cart.start.is_some = s.truck.start.is_some = true;
  s.harvester.start.value = (combines_HarvesterStart){.field = 1, .cell = {.row = 1, .column = 2}, .heading = combines_Heading_east, .kg = 800};
  s.cart.start.value = (combines_CartStart){.cell = {.row = 1}, .kg = 1000};
  s.truck.start.value = (combines_TruckStart){.place = {.kind = combines_TruckPlace_store}, .ready_in_s = 200};
  s.cart.carry_on_kg = INT64_MAX;

  combines_JobOrProblem later = combines_job_at(&s.job, 10);
  EXPECT(later.kind == combines_JobOrProblem_ok && later.ok.carts.data[0].carry_on_kg == INT64_MAX);
  const combines_CartStart *start = &later.ok.carts.data[0].start.value;
  EXPECT(start->field == 1 && start->ready_in_s == 20 && start->kg == 0);
  EXPECT(start->carried_kg_by_grower.size == 2 && start->carried_kg_by_grower.data[0] == 1000);

  combines_OutcomeOrProblem result = combines_plan(&later.ok);
  EXPECT(result.kind == combines_OutcomeOrProblem_ok && result.ok.ended_ms == 339000);
  EXPECT(result.ok.growers.data[0].stored_kg == 1000 && result.ok.growers.data[1].stored_kg == 800);
  combines_drop_Outcome(&result.ok);
  combines_drop_Job(&later.ok);
}

// The truck starts loaded at the store, and takes 20 s to tip.
static void test_replanning_during_a_tip(void) {
  Sample s;
  set_up(&s);
  int64_t truck_kg = 2000;
  s.ground[4] = s.ground[5] = (combines_Ground)OPEN;
  s.truck.start.is_some = true;
  s.truck.start.value = (combines_TruckStart){.place = {.kind = combines_TruckPlace_store}, .kg_by_grower = {.data = &truck_kg, .size = 1}};

  combines_JobOrProblem later = combines_job_at(&s.job, 15);
  EXPECT(later.kind == combines_JobOrProblem_ok && later.ok.trucks.data[0].start.value.tip_done_s == 15);
  combines_OutcomeOrProblem result = combines_plan(&later.ok);
  EXPECT(result.kind == combines_OutcomeOrProblem_ok && result.ok.ended_ms == 5000);
  EXPECT(result.ok.growers.data[0].stored_kg == 2000);
  combines_drop_Outcome(&result.ok);

  later.ok.trucks.data[0].start.value.tip_done_s = INT64_MAX;
  result = combines_plan(&later.ok);
  EXPECT(result.kind == combines_OutcomeOrProblem_failed && result.failed.kind == combines_Problem_bad_start);
  EXPECT(result.failed.bad_start.machine.kind == combines_Machine_truck);
  EXPECT(result.failed.bad_start.fault == combines_StartFault_over_tip_time);
  combines_drop_Job(&later.ok);
}

static bool is_rejected(const Sample *s) {
  combines_Heap heap = {0};
  combines_OutcomeOrProblem result;
  bool has_returned = combines_try_plan(&heap, &s->job, &result) == combines_RETURNED;
  combines_free_heap(&heap);
  return !has_returned;
}

static void test_numbers_out_of_range(void) {
  Sample s;
  set_up(&s);
  EXPECT(!is_rejected(&s));
  s.cart.driving_m_per_h = 0;
  EXPECT(is_rejected(&s));

  set_up(&s);
  s.ground[5].crop = -1;
  EXPECT(is_rejected(&s));

  set_up(&s);
  s.cart.carry_on_kg = -1;
  EXPECT(is_rejected(&s));

  set_up(&s);
  s.field.rows = 3;
  EXPECT(is_rejected(&s));

  set_up(&s);
  s.cart.start.is_some = true;
  EXPECT(!is_rejected(&s));
  s.cart.start.value.ready_in_s = -1;
  EXPECT(is_rejected(&s));
}

enum { SIDE = 180, MOST_FIELDS = 16, GROWERS = 4 };

// Plans a large cooperative's dry week, in fields that are each a mile square and have the same map.
// Unless `from_s` is 0, it plans what's left at that time.
static combines_Outcome plan_square_miles(combines_Ground *ground, int field_count, int64_t from_s) {
  enum { HARVESTERS = 8, CARTS = 8, TRUCKS = 24 };
  combines_Grower growers[GROWERS] = {0};
  combines_Field fields[MOST_FIELDS];
  combines_Harvester harvesters[HARVESTERS];
  combines_Cart carts[CARTS];
  combines_Truck trucks[TRUCKS];
  for (int i = 0; i < field_count; i++)
    fields[i] = (combines_Field){.grower = i % GROWERS, .rows = SIDE, .columns = SIDE, .to_store_s = 600 + 60 * i,
                                 .ground = {.data = ground, .size = SIDE * SIDE}, .from_previous_s = 600};
  for (int i = 0; i < HARVESTERS; i++)
    harvesters[i] = (combines_Harvester){.tank_kg = 9000 + 500 * i, .spout = combines_Side_left, .unload_kg_per_s = 110,
                                         .cutting_m_per_h = 6500, .driving_m_per_h = 14000, .turn_s = 10};
  for (int i = 0; i < CARTS; i++)
    carts[i] = (combines_Cart){.capacity_kg = 30000, .unload_kg_per_s = 250, .driving_m_per_h = 18000};
  for (int i = 0; i < TRUCKS; i++) trucks[i] = (combines_Truck){.capacity_kg = 25000, .tip_s = 600};

  combines_Job job = {.strip_cm = 900, .rain_in_s = 7 * 24 * 3600,
                      .growers = {.data = growers, .size = GROWERS}, .fields = {.data = fields, .size = field_count},
                      .harvesters = {.data = harvesters, .size = HARVESTERS},
                      .carts = {.data = carts, .size = CARTS}, .trucks = {.data = trucks, .size = TRUCKS}};
  combines_JobOrProblem rest = {.kind = combines_JobOrProblem_ok, .ok = job};
  if (from_s > 0) rest = combines_job_at(&job, from_s);
  EXPECT(rest.kind == combines_JobOrProblem_ok);

  combines_OutcomeOrProblem result = combines_plan(&rest.ok);
  EXPECT(result.kind == combines_OutcomeOrProblem_ok);
  if (from_s > 0) combines_drop_Job(&rest.ok);
  return result.ok;
}

// A whole season: 10,000 acres in 16 fields.
static void test_a_season(void) {
  static combines_Ground ground[SIDE * SIDE];
  int64_t field_kg = 0;
  for (int i = 1; i < SIDE * SIDE; i++) {
    int south = i / SIDE - 60, east = i % SIDE - 70;
    bool is_pond = south * south + east * east < 300;
    ground[i] = is_pond ? (combines_Ground){.kind = combines_Ground_blocked} : (combines_Ground)CROP(80 + i % 31);
    if (!is_pond) field_kg += ground[i].crop;
  }

  combines_Outcome outcome = plan_square_miles(ground, MOST_FIELDS, 0);
  EXPECT(outcome.acres_cut > 10000);
  for (int i = 0; i < GROWERS; i++) EXPECT(outcome.growers.data[i].stored_kg == field_kg * MOST_FIELDS / GROWERS);

  // Replanned halfway through, it still gets everything in, and at about the same time.
  int64_t half_s = outcome.ended_ms / 2000;
  combines_Outcome rest = plan_square_miles(ground, MOST_FIELDS, half_s);
  EXPECT(rest.acres_standing == 0 && rest.acres_cut > 4000 && rest.acres_cut < 6000);
  EXPECT(llabs(rest.ended_ms / 1000 - half_s) < half_s / 20);
  combines_drop_Outcome(&rest);
  combines_drop_Outcome(&outcome);
}

// Returns the processor time to plan one field, in which every other row may be stubble.
static clock_t time_to_plan(bool is_strip_cropped) {
  static combines_Ground ground[SIDE * SIDE];
  for (int i = 1; i < SIDE * SIDE; i++)
    ground[i] = is_strip_cropped && i / SIDE % 2 == 0 ? (combines_Ground)OPEN : (combines_Ground)CROP(100);

  clock_t start = clock();
  combines_Outcome outcome = plan_square_miles(ground, 1, 0);
  EXPECT(outcome.acres_standing == 0);
  combines_drop_Outcome(&outcome);
  return clock() - start;
}

// Its strips run from edge to edge, so the harvesters keep shutting each other out of the crop.
static void test_a_strip_cropped_field_is_not_much_slower_to_plan(void) {
  EXPECT(time_to_plan(true) < 12 * time_to_plan(false));
}

int main(void) {
  test_a_plan_and_its_moves();
  test_a_first_truck();
  test_a_problem_is_named();
  test_replanning();
  test_carrying_on();
  test_replanning_during_a_tip();
  test_numbers_out_of_range();
  test_a_season();
  test_a_strip_cropped_field_is_not_much_slower_to_plan();
  puts("The C tests passed.");
}
