# Keeping the Combines Moving
This library plans how a growers' cooperative brings in its crop before the rain. It's written in Stet, and a program in C calls it.

A harvester has to stop whenever its grain tank is full. To keep it moving, a grain cart drives beside it and takes its grain, and then loads a truck at the field's gate, which hauls the grain to the store. You give the library a *job*, which has the field maps with their yields, the machines and the road times. It cuts each field strip by strip, predicts each full tank, and sends a cart over cut ground to meet the harvester.

The plan tells you how many acres are finished, where each grower's grain is, and how long each machine stood idle and why. The library can also say what an extra cart or truck would change, and it can plan again from where the machines are when one breaks down or the forecast changes.

## Planning a job from C
This program plans one hour in one field, with one machine of each kind. Save it as example.c.

```c
#include <stdio.h>
#include "combines.h"

enum { ROWS = 20, COLUMNS = 60 };

static int report(const combines_Problem *problem) {
  combines_Text why = combines_describe_problem(problem);
  fprintf(stderr, "Can't plan: %.*s\n", (int)why.size, why.data);
  combines_drop_Text(&why);
  return 1;
}

// Plans a job and prints the result. Returns 0 if the job could be planned.
static int print_plan(const char *label, const combines_Job *job) {
  combines_OutcomeOrProblem result = combines_plan(job);
  if (result.kind == combines_OutcomeOrProblem_failed) return report(&result.failed);

  printf("%s: %.1f acres cut, %.1f standing, %.1f t stored\n", label, result.ok.acres_cut,
         result.ok.acres_standing, result.ok.growers.data[0].stored_kg / 1000.0);
  combines_drop_Outcome(&result.ok);
  return 0;
}

int main(void) {
  // Every cell yields 100 kg, apart from the north-west corner, where the gate is.
  static combines_Ground ground[ROWS * COLUMNS] = {{.kind = combines_Ground_open}};
  for (int i = 1; i < ROWS * COLUMNS; i++)
    ground[i] = (combines_Ground){.kind = combines_Ground_crop, .crop = 100};

  combines_Grower grower = {0};
  combines_Field field = {.grower = 0, .rows = ROWS, .columns = COLUMNS,
                          .ground = {.data = ground, .size = ROWS * COLUMNS},
                          .gate = {.row = 0, .column = 0}, .to_store_s = 300};
  combines_Harvester harvester = {.tank_kg = 9000, .spout = combines_Side_left, .unload_kg_per_s = 110,
                                  .cutting_m_per_h = 6500, .driving_m_per_h = 14000, .turn_s = 10};
  combines_Cart cart = {.capacity_kg = 25000, .unload_kg_per_s = 250, .driving_m_per_h = 18000};
  combines_Truck truck = {.capacity_kg = 25000, .tip_s = 300};
  combines_Job job = {.strip_cm = 900, .rain_in_s = 3600,
                      .growers = {.data = &grower, .size = 1},
                      .fields = {.data = &field, .size = 1},
                      .harvesters = {.data = &harvester, .size = 1},
                      .carts = {.data = &cart, .size = 1},
                      .trucks = {.data = &truck, .size = 1}};

  int status = print_plan("The whole hour", &job);
  return status;
}
```

Build the library, and then build and run the program:

    stet release combines.stet --lib c -o out
    cc -O2 -iquote out example.c out/combines_rt.c out/combines_try.c out/libcombines.a -pthread -lm -o out/example
    out/example

It prints this:

```text
The whole hour: 11.4 acres cut, 12.5 standing, 25.0 t stored
```

hosts/c/planner.c is a fuller caller, which is built in the same way. It charts the idle time for two growers' fields, compares an extra cart with an extra truck, draws a map, and plans again after a breakdown.

### What goes into a job
The header, out/combines.h, describes every struct. The name of each quantity ends with its unit.

- **A field** is a grid of square cells, each one strip wide, listed a row at a time from the north. A cell is open, is blocked, or has crop. The gate is an open cell, where machines come in and trucks are loaded. List the fields in the order to harvest them.
- **A grower** is named by their position in the job's list. Different growers' grain only shares a load if every two of them list each other in `shares_with`.
- **A machine** may have a `start`, which gives its place, its load and the seconds until it's ready. If you leave that zero, the machine is ready at once, empty, at the first field's gate.
- **A list** has `data` and `size`. Leave its `capacity` 0, which tells the library that the memory is yours.

### The calls
| Call | What it does |
|-|-|
| `combines_plan(&job)` | It returns the acres, each machine's time sheet, each grower's account, and each time that a cart was sent to a harvester. |
| `combines_plan_moves(&job, visit, context)` | It makes the same plan, and passes each timed move to `visit`, for your maps and charts. |
| `combines_compare(&job, &cart, &truck)` | It plans the job as it is, with that cart, and with that truck, and returns the differences. The extra machines may have starts, but have to be empty. |
| `combines_job_at(&job, time_s)` | It returns the job as its plan leaves it at that time, for you to correct and plan again. |
| `combines_find_problem(&job)` | It says what's wrong with a job, such as crop that can't be reached from the gate, without planning it. |
| `combines_describe_problem`, `combines_describe_cause` | They put a problem, or a cause of idle time, into words. |

### Failures and memory
A job that makes no sense gives a `failed` result. Free any other result with the `combines_drop_` function for its type, as the example does.

A number outside its range, such as a speed of 0, aborts the program. So for input that you haven't checked, use the `combines_try_` form of the call, as hosts/c/planner.c does. That form puts its result in a heap, which you free with `combines_free_heap`. A `try_` call that stops also frees every earlier result in its heap, so give each plan that you keep a heap of its own.

## Replanning
`combines_job_at` fills in every start, opens the cut cells and brings the rain nearer, so you only correct what went differently. To try it, put these lines before the example's last `return`:

```c
  // After 20 minutes, the cart breaks down, and takes 15 minutes to mend.
  combines_JobOrProblem rest = combines_job_at(&job, 20 * 60);
  if (rest.kind == combines_JobOrProblem_failed) return report(&rest.failed);

  rest.ok.carts.data[0].start.value.ready_in_s = 15 * 60;
  status = print_plan("After the breakdown", &rest.ok);
  combines_drop_Job(&rest.ok);
```

The program then prints a second line:

```text
After the breakdown: 6.4 acres cut, 13.3 standing, 25.0 t stored
```

The new plan's times and acres count from its own start, and its accounts leave out what was stored before. To learn that, plan the old job with `rain_in_s` set to the same time. For a machine that's out for the day, give a wait that ends after the rain. Its load then stays aboard, and the plan runs to the rain.

A cart's `start.value.kg` is the grain of the grower whose field it starts in. Any that it has carried in from other growers is on top of that, in `start.value.carried_kg_by_grower`, so correct that list too if you empty the cart. `combines_job_at` leaves the list empty if there's none, and keeps each cart's `carry_on_kg`.

A truck that's tipping its load at the store still has all of its grain aboard, and `start.value.tip_done_s` has the whole seconds that are done. If it starts loaded at the store, its first tip is that much shorter. Otherwise the figure is ignored, so you can move the truck or empty it without clearing that. The figure can never be more than the truck's `tip_s`, so lower it if you shorten the tip.

## Carrying a leftover on
A cart's `carry_on_kg` is the most that it may take on the road, in whole kilograms. It's 0 unless you set it, and may be more than the cart holds. A comparison's extra cart may have one too.

Once its field has no grain left to collect, a cart with no more than that aboard doesn't wait for a truck. It loads any that's free at the gate, and takes the rest to the field that it would go to if it were empty. It still waits if its load may not share with that field's grain, since the two would be mixed.

A cart may therefore hold several growers' grain, which stays under their own names. A truck that takes part of it gets each grower's in proportion, with the running total rounded down in the order of the job's growers.

## Limits
**The library leaves some things out.** A job has one kind of grain and one store, where trucks never queue. Its machines are one crew, so two crews far apart are two jobs. Machines don't block each other, several may be in one cell, and a cart turns in no time. All time is working time, with no nights, breaks or refueling, and a breakdown is only a start that isn't ready.

**A plan isn't the best possible,** and any change can make the strips fall differently. So a small gain or loss from an extra machine may be chance. Of 3,000 random jobs of a real size, 20 lost over 3% of their acres to one more cart of the same kind, and 11 to one more truck. The worst lost 11%.

**Plans are poorest along slanted edges and among scattered obstacles,** and poorer where harvesters share a field. The lost time counts as driving, so look at `driving_ms` as well as the idle time. This is the share of their time that harvesters like the example's spend driving and turning:

| Field, in cells | One harvester | Four |
|-|-:|-:|
| Long and narrow, 12 by 120 | 3% | 14% |
| Square, 90 by 90 | 4% | 12% |
| That square, with every other row already cut | 5% | 28% |
| That square, with a pole in one cell of 200 | 17% | 21% |
| That square, with a tree every five cells each way | 22% | 31% |
| A triangle, 90 by 90 | 23% | 33% |
| A triangle, 60 by 60 | 37% | 37% |

**Carts and trucks leave a harvester that isn't ready, however short its wait.** They set off at once for a field that needs them, even if it would be ready a second later. To keep them there, give its field's carts and trucks the same wait.

**An empty truck's room counts in full for waiting carts whose loads can't share.** If two such carts wait at a gate and one truck has room for both loads, only that truck is called. A second is only called once the first has loaded from one of them.

**Replanning in steps that are shorter than a transfer can stall.** Only tips and road trips keep their progress, and any other unfinished move begins again in the new job. The example's cart takes 100 s to fill a truck, so a job that's taken forward 60 s at a time never gets that done.

**A new plan isn't just the rest of the old one,** even with nothing corrected, as unfinished moves are dropped and the strips are chosen afresh. For the last two hours of 1,000 random days, its acres were the same on average. They were over 20% higher on 3 days, and over 20% lower on 3.

**One huge field is slow to plan.** A season of 10,000 acres in 16 fields, with 8 harvesters, 8 carts and 24 trucks, takes about 5 s and 30 MB. The same acres in one field can take 100 s or more. A comparison makes three plans, so it takes about three times as long.

**Large fleets are slow to plan.** Take ten hours, and harvesters of slightly different speeds, each with a field of 80 by 80 cells, a cart and three trucks. Then 8 harvesters take under 1 s to plan, 16 take about 1 s, 32 about 4 s, and 64 about 20 s.

## What's proved, checked and tested
A rule that's *proved* holds for every call that returns, as Stet's compiler has shown. One that's *checked* is tested while the library runs, and a breach would abort the call. One that's *only tested* has held for the cases in the tests. The rules are numbered as in NOTES.md, which also has the finer rules for where each machine goes.

### Proved
These hold for every result that `plan`, `plan_moves` or `compare` returns:
- No grain is lost or invented (rule 3). Each grower's grain that's standing, in tanks, in carts, in trucks and in the store adds up to their crop on the maps plus what was aboard at the start.
- Each machine has a time sheet that adds up to `ended_ms`, with no negative entry, and `ended_ms` isn't after the rain (rule 6). `all_harvesters` is the sum of the harvesters' sheets.

These hold for a plan's moves, which are the ones that `plan_moves` passes to `visit`:
- They're the moves that were made, each once, in the order that they end, and none ends after `ended_ms`.
- Replaying them from the job's maps and starts gives the result's acres, cut and standing, for each field and in all. It also gives each grower's grain in each of the five places.
- Every move leaves each cart on open ground, and a cart moves one cell at a time or by road from gate to gate (rule 1).
- Whenever grain leaves a tank or enters a cart, the cart is alongside the spout both before and after the move (rule 2).
- No load holds two growers' grain unless each has listed the other (rule 4), or holds more than the job says that it can (rule 5).
- No cart ends a trip by road with more than its carry-on weight aboard (rule 12).

A comparison's three outcomes are the plans for the job, the job with the cart, and the job with the truck. Each number in a change is the difference between two of them. A comparison never accepts an extra machine that's loaded.

Replanning loses and invents no grain (rule 11). Each grower's grain in the job that `job_at` returns, plus what the plan had stored by that time, equals their grain in the old job. "By that time" means in the plan whose rain comes then. The new job's rain is nearer by that time. That a tank holds only the grain of its field's grower is *checked on every call* of `job_at`.

A call gives `failed` just when `find_problem` finds something, or when `job_at` is given a time after the rain. A comparison may also refuse an extra machine that has a start, and which ones it refuses is only tested.

### Where the proofs stop
- **They're about calls that return.** The code that chooses the moves isn't proved. Rules 1, 2, 4, 5 and 12 are *checked on every move* (src/farm.stet and src/grain.stet), and what's proved is that the check lets no breach through. A move that it refused would abort the call. That this never happens, and that a call ends at all, are only tested.
- **They don't say that anything gets done, or done well.** A plan in which no machine moved would meet them all. So it's only tested that all of the grain is stored in dry weather (rule 7), and that trucks come to the carts that wait for them (rule 8). So are which way a field is cut, where else the trucks go, and when and where a cart carries on. A comparison is the true difference between two plans, but either may be poor.
- **They take each move at its end, and say nothing of its `start_ms`.** So it's only tested that a cart doesn't set off into a cell that's still being cut, or onto the road with too much aboard, and that no machine makes two moves at once. A move that the rain cuts short isn't covered.
- **They don't know where a truck is.** That it's only loaded at its cart's gate, and only emptied at the store, is checked on every move, but that check is only tested.
- **They don't know when a machine is ready.** It's only tested that it does nothing until then, and that the others work as if it weren't there (rule 10).
- **Of the job that `job_at` returns, they only cover each grower's total and the rain.** It's only tested that each machine has the right place, load and wait, that a truck keeps the tipping that's done, that the right cells are open, that carry-on weights and other figures are kept, and that the job is never refused.
- **They count cells and milliseconds.** Turning cells into acres, how long each move takes, and which cause or kind of work each moment goes under on a time sheet (rule 9) are only tested.
- **They leave some things out.** `cut_by_ms`, `calls`, the ways that harvesters take, and what `find_problem` finds are only tested.
- **They stop short of C.** The C interface is only tested, as is the last step of handing each move to your `visit`, and that `plan_moves` gives the same result as `plan`. The proofs about the moves assume that `visit` doesn't call the library.

### Only tested
Four judges in tests/ go over the plans for random jobs, with and without starts and carry-on weights, and work their answers out without the code that they judge:

| Judge | What it tests |
|-|-|
| The referee | It replays the moves, and tests rules 1 to 6 and 12 again. Each move takes just the time that the job's figures give, no machine does two things at once or moves before it's ready, and no cart enters a cell before its cutting has ended. The acres, the accounts, the finishing times and the job that `job_at` returns agree with the moves. |
| The timekeeper | It keeps a second set of time sheets, by rule 9 and the meaning of each cause, which the plan's must match to the millisecond. |
| The lookout | It foresees each harvester's stop. The one that would stop first gets the nearest free cart, and no free cart is left standing that could serve one. |
| The foreman | Rule 8 holds at every moment, and no more trucks go than it asks for, in the right order. No truck sets off for a field without a cart while one that needs trucks has a cart, or goes between fields more than half full. A truck leaves when it should, and the fullest is loaded first. A cart carries its leftover on just when it should. A cart or a truck that otherwise changes fields goes to the one that has fewest. |

Other tests of random jobs show these things:
- In dry weather, all of the crop and the grain aboard reach the store (rule 7), even after replanning.
- Replanning sets a tip back by less than a second.
- Most of a long, narrow field is cut lengthwise.
- A machine that isn't ready changes nothing for the others (rule 10).
- The rain only cuts a plan short.
- Growers who all share get the moves that one grower would.
- Unloading starts at a meeting's predicted time, unless another harvester is unloaded in the meantime.
- `find_problem` agrees with a plain model.

The choice of strips and of meeting places is tested on small cases, and nothing tests how close a plan is to the best.

The C programs in hosts/c/ and the two examples above are built and run by test/hosts.sh. To run every proof and test, use `stet prove --thorough` and then `stet test --thorough --scripts`.
