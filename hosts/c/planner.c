// A small planner. It plans two neighbors' corn with five hours to go before the rain, and charts
// the result. Then the cart breaks down, and it plans the rest of the day again.
#include <stdio.h>
#include "combines.h"

enum { ROWS = 40, COLUMNS = 70, FIELDS = 2 };

static const char *const grower_names[FIELDS] = {"Alvarez", "Brandt"};
static combines_Ground maps[FIELDS][ROWS * COLUMNS];
static char chart[FIELDS][ROWS][COLUMNS];

// Makes a field with a headland all round it, and perhaps a pond.
static combines_Field make_field(int index, int pond_radius) {
  for (int row = 0; row < ROWS; row++) {
    for (int column = 0; column < COLUMNS; column++) {
      bool is_edge = row == 0 || row == ROWS - 1 || column == 0 || column == COLUMNS - 1;
      bool is_pond = (row - 18) * (row - 18) + (column - 50) * (column - 50) < pond_radius * pond_radius;
      combines_Ground ground = {.kind = combines_Ground_crop, .crop = 85 + column / 4};
      if (is_edge) ground.kind = combines_Ground_open;
      if (is_pond) ground.kind = combines_Ground_blocked;
      maps[index][row * COLUMNS + column] = ground;
      chart[index][row][column] = is_pond ? '~' : is_edge ? ' ' : '#';
    }
  }

  // A list's capacity is left 0, which tells the library that the memory is ours.
  return (combines_Field){.grower = index, .rows = ROWS, .columns = COLUMNS,
                          .ground = {.data = maps[index], .size = ROWS * COLUMNS},
                          .gate = {.row = 0, .column = 0}, .to_store_s = 1200, .from_previous_s = 480};
}

// Marks each move on the chart. `context` holds the field that each harvester is in.
static void mark_move(void *context, const combines_Event *event) {
  int64_t *field_of = context;
  const combines_Move *move = &event->move;
  if (move->kind == combines_Move_go_to_field && move->go_to_field.machine.kind == combines_Machine_harvester) {
    field_of[move->go_to_field.machine.harvester] = move->go_to_field.field;
  } else if (move->kind == combines_Move_advance) {
    char *mark = &chart[field_of[move->advance.harvester]][move->advance.to.row][move->advance.to.column];
    if (*mark == '#') *mark = '.';
  } else if (move->kind == combines_Move_unload_moving) {
    const combines_MovingUnload *unload = &move->unload_moving;
    chart[field_of[unload->harvester]][unload->to.row][unload->to.column] = 'o';
  }
}

static double minutes(int64_t ms) { return (double)ms / 60000; }

static void print_outcome(const combines_Outcome *outcome) {
  printf("Cut before the rain: %.1f acres, with %.1f left standing\n", outcome->acres_cut, outcome->acres_standing);
  for (size_t i = 0; i < outcome->growers.size; i++) {
    combines_Account account = outcome->growers.data[i];
    int64_t on_the_way_kg = account.in_tanks_kg + account.in_carts_kg + account.in_trucks_kg;
    printf("  %-8s %5.1f t stored, %5.1f t on the way, %5.1f t standing\n", grower_names[i],
           account.stored_kg / 1000.0, on_the_way_kg / 1000.0, account.standing_kg / 1000.0);
  }

  puts("Harvesters' idle time:");
  for (int cause = 0; cause < combines_cause_count; cause++) {
    int64_t ms = outcome->all_harvesters.idle_ms.data[cause];
    if (ms == 0) continue;
    combines_Text label = combines_describe_cause((combines_Cause)cause);
    printf("  %-16.*s %4.0f min ", (int)label.size, label.data, minutes(ms));
    for (int bar = 0; bar < minutes(ms) / 5; bar++) putchar('*');
    putchar('\n');
    combines_drop_Text(&label);
  }
}

static void print_change(const char *machine, const combines_Change *change) {
  printf("An extra %-5s %+5.1f acres, %+5.1f t stored, %+4.0f min idle\n", machine, change->acres_cut,
         change->stored_kg / 1000.0, minutes(change->halted_ms));
}

static void print_problem(const combines_Problem *problem) {
  combines_Text why = combines_describe_problem(problem);
  fprintf(stderr, "Can't plan: %.*s\n", (int)why.size, why.data);
  combines_drop_Text(&why);
}

// Plans the rest of a job whose first cart breaks down after two hours, and takes 90 minutes to mend.
// The job has been planned already, so its numbers are in range and the plain calls will do.
static bool replan_after_breakdown(const combines_Job *job, combines_Cart hired_cart, combines_Truck hired_truck) {
  combines_JobOrProblem rest = combines_job_at(job, 2 * 3600);
  if (rest.kind == combines_JobOrProblem_failed) {
    print_problem(&rest.failed);
    return false;
  }

  // Every machine now has a start, which is ours to correct.
  combines_CartStart *broken = &rest.ok.carts.data[0].start.value;
  broken->ready_in_s = 90 * 60;
  printf("\nAfter 2 hours the cart breaks down for 90 min, in %s's field with %.1f t aboard. From then on:\n",
         grower_names[rest.ok.fields.data[broken->field].grower], broken->kg / 1000.0);

  // A hired machine could be at that field's gate in 20 minutes.
  hired_cart.start.is_some = hired_truck.start.is_some = true;
  hired_cart.start.value = (combines_CartStart){.field = broken->field, .cell = rest.ok.fields.data[broken->field].gate,
                                                .ready_in_s = 20 * 60};
  hired_truck.start.value = (combines_TruckStart){.place = {.kind = combines_TruckPlace_gate, .gate = broken->field},
                                                  .ready_in_s = 20 * 60};
  combines_ComparisonOrProblem result = combines_compare(&rest.ok, &hired_cart, &hired_truck);
  combines_drop_Job(&rest.ok);
  if (result.kind == combines_ComparisonOrProblem_failed) {
    print_problem(&result.failed);
    return false;
  }

  print_outcome(&result.ok.as_it_is);
  print_change("cart", &result.ok.extra_cart);
  print_change("truck", &result.ok.extra_truck);
  combines_drop_Comparison(&result.ok);
  return true;
}

int main(void) {
  int64_t shares_with[FIELDS] = {1, 0};
  combines_Grower growers[FIELDS] = {{.shares_with = {.data = &shares_with[0], .size = 1}},
                                     {.shares_with = {.data = &shares_with[1], .size = 1}}};
  combines_Field fields[FIELDS] = {make_field(0, 0), make_field(1, 5)};
  combines_Harvester harvester = {.tank_kg = 9000, .spout = combines_Side_left, .unload_kg_per_s = 110,
                                  .cutting_m_per_h = 6500, .driving_m_per_h = 14000, .turn_s = 10};
  combines_Cart cart = {.capacity_kg = 25000, .unload_kg_per_s = 250, .driving_m_per_h = 18000};
  combines_Truck truck = {.capacity_kg = 25000, .tip_s = 600};
  combines_Harvester harvesters[] = {harvester, harvester};
  combines_Truck trucks[] = {truck, truck, truck};
  combines_Job job = {.strip_cm = 900, .rain_in_s = 5 * 3600,
                      .growers = {.data = growers, .size = FIELDS}, .fields = {.data = fields, .size = FIELDS},
                      .harvesters = {.data = harvesters, .size = 2}, .carts = {.data = &cart, .size = 1},
                      .trucks = {.data = trucks, .size = 3}};

  // The try_ form reports a number that's out of range, where the plain form would abort.
  combines_Heap heap = {0};
  combines_ComparisonOrProblem result;
  if (combines_try_compare(&heap, &job, &cart, &truck, &result) != combines_RETURNED) {
    fprintf(stderr, "Can't plan: %s\n", combines_stopped());
    return 1;
  }
  if (result.kind == combines_ComparisonOrProblem_failed) {
    print_problem(&result.failed);
    return 1;
  }

  print_outcome(&result.ok.as_it_is);
  print_change("cart", &result.ok.extra_cart);
  print_change("truck", &result.ok.extra_truck);

  int64_t field_of[2] = {0, 0};
  combines_OutcomeOrProblem again;
  if (combines_try_plan_moves(&heap, &job, mark_move, field_of, &again) != combines_RETURNED) {
    fprintf(stderr, "Can't chart: %s\n", combines_stopped());
    return 1;
  }

  puts("\nThe last field at the rain (# standing, . cut, o unloaded on the move, ~ pond):");
  for (int row = 1; row < ROWS - 1; row++) printf("%.*s\n", COLUMNS - 1, chart[FIELDS - 1][row]);
  combines_free_heap(&heap);  // This frees both results.

  return replan_after_breakdown(&job, cart, truck) ? 0 : 1;
}
