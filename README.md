# Keeping the Combines Moving
A library, called from C, that plans how harvesters, grain carts and trucks bring in a crop before the rain.

You give it field maps with yields, the machines and the road times. It cuts each field strip by strip, predicts each full tank, and sends a cart over cut ground to unload the harvester on the move. It returns the acres finished, each machine's idle time by cause, where each grower's grain is, and what an extra cart or truck would change. When a machine breaks down or the forecast changes, it plans again from where the machines are.

## Try it
    stet release combines.stet --lib c -o out
    cc -O2 -iquote out hosts/c/planner.c out/combines_rt.c out/combines_try.c out/libcombines.a -pthread -lm -o out/planner
    out/planner

hosts/c/planner.c is a small caller to start from. It prints this, then a map of the field at the rain, and then a new plan after the cart breaks down:

    Cut before the rain: 82.1 acres, with 20.0 left standing
      Alvarez  241.0 t stored,   0.0 t on the way,   0.0 t standing
      Brandt    75.0 t stored,  65.1 t on the way,  94.1 t standing
    Harvesters' idle time:
      no cart            52 min ***********
      cart on its way    24 min *****
      no truck          103 min *********************
      spout blocked      18 min ****
      unloading           3 min *
    An extra cart  +15.3 acres, +50.0 t stored,  -89 min idle
    An extra truck +18.3 acres, +50.0 t stored,  -97 min idle

## The calls
out/combines.h describes every struct and field. Each name of a quantity ends with its unit.

| Call | What it gives |
|-|-|
| `combines_plan(&job)` | Acres, time sheets, each grower's account, and each cart's call with its predicted full tank |
| `combines_compare(&job, &cart, &truck)` | The same, and the change from adding that cart, or that truck |
| `combines_plan_moves(&job, visit, context)` | The same plan, with each timed move passed to `visit`, for maps and charts |
| `combines_job_at(&job, time_s)` | The job as its plan leaves it at that time, to correct and plan again |
| `combines_find_problem(&job)` | What's wrong with a job, such as crop that can't be reached from the gate |
| `combines_describe_problem`, `combines_describe_cause` | Words for a problem, or for a cause of idle time |

A job that makes no sense gives a `failed` result. A number outside its range, such as a speed of 0, aborts a plain call, so use the `combines_try_` forms for input that you haven't checked. Free those results with `combines_free_heap`, and a plain call's with the `combines_drop_` function for its type. A `try_` call that stops also frees every earlier result in its heap, so give each plan that you keep a heap of its own.

The plan isn't the best possible, and any change can make the strips fall differently. So a small gain or loss from an extra machine may be chance. Of 3,000 random jobs of a real size, 20 lost over 3% of their acres to one more cart of the same kind, and 11 to one more truck. The worst lost 11%.

**Plans are poorest along slanted edges and among scattered obstacles,** and poorer where harvesters share a field. The lost time counts as driving, so look at `driving_ms` as well as the idle time. This is the share of their time that the sample's harvesters spend driving and turning:

| Field, in cells | One harvester | Four |
|-|-:|-:|
| Long and narrow, 12 by 120 | 3% | 14% |
| Square, 90 by 90 | 4% | 12% |
| That square, with every other row already cut | 5% | 28% |
| That square, with a pole in one cell of 200 | 17% | 21% |
| That square, with a tree every five cells each way | 22% | 31% |
| A triangle, 90 by 90 | 23% | 33% |
| A triangle, 60 by 60 | 37% | 37% |

A season of 10,000 acres, with 8 harvesters, 8 carts and 24 trucks, takes about 5 s and 30 MB to plan, and a comparison plans it three times. One huge field is slower than many small ones, and can take 100 s for the same acres.

## Carrying a leftover on
A cart's `carry_on_kg` is the most that it may take on the road, in whole kilograms. It's 0 unless you set it, and may be more than the cart holds. A comparison's extra cart may have one too.

    job.carts.data[0].carry_on_kg = 5000;

Once its field has no grain left to collect, a cart with no more than that aboard doesn't wait for a truck. It loads any that's free at the gate, and takes the rest to the field that it would go to if it were empty. **It still waits if that field's grower and the load's don't list each other in `shares_with`,** since their grain would be mixed.

So a cart may hold several growers' grain, which stays under their own names. A truck that takes part of it gets each grower's in proportion, with the running total rounded down in the order of the job's growers.

## Replanning
Any machine may have a `start`: its place, its load, and the seconds until it's ready. Left zero, it starts empty at the first gate. `combines_job_at` fills in every start, opens the cut cells and brings the rain nearer, so you only correct what went differently:

    combines_JobOrProblem rest = combines_job_at(&job, 2 * 3600);
    rest.ok.carts.data[0].start.value.ready_in_s = 90 * 60;  // It has broken down.
    combines_OutcomeOrProblem result = combines_plan(&rest.ok);
    combines_drop_Job(&rest.ok);

A cart's `start.value.kg` is the grain of the grower whose field it starts in. Any that it has carried in from other growers is on top of that, in `start.value.carried_kg_by_grower`, so correct that list too if you empty the cart. `combines_job_at` leaves the list empty if there's none, and keeps each cart's `carry_on_kg`.

A truck that's tipping still has its grain aboard, and `start.value.tip_done_s` has the whole seconds that are done. If it starts loaded at the store, its first tip is that much shorter. Otherwise the figure is ignored, so you can move the truck or empty it without clearing that. More than its `tip_s` is refused wherever it starts, so lower the figure if you shorten its tip.

**Replanning in steps that are shorter than a transfer can stall.** Only tips and road trips keep their progress, and any other unfinished move begins again in the new job. The sample's cart takes 100 s to fill a truck, so a job that's taken forward 60 s at a time never gets that done.

The new plan's times and acres count from its own start, and its accounts leave out what was stored before. For that, plan the old job with `rain_in_s` set to the same time. For a machine that's out for the day, give a wait that ends after the rain. Its load then stays aboard, and the plan runs to the rain.

Even with nothing corrected, the new plan isn't just the rest of the old one, as unfinished moves are dropped and the strips are chosen afresh. For the last two hours of 1,000 random days, its acres were the same on average. They were over 20% higher on 3 days, and over 20% lower on 3.

## What's proved, checked and tested
The rules are numbered as in NOTES.md.

### Proved
These hold for every result that `plan`, `plan_moves` or `compare` returns:
- No grain is lost or invented (rule 3). Each grower's grain that's standing, in tanks, in carts, in trucks and in the store adds up to their crop on the maps plus what was aboard at the start.
- Each machine has a time sheet that adds up to `ended_ms`, with no negative entry, and `ended_ms` isn't after the rain (rule 6). `all_harvesters` is the sum of the harvesters' sheets.

These hold for a plan's moves, which are the ones that `plan_moves` passes to `visit`:
- They're the moves that were made, each once, in the order that they end, and none ends after `ended_ms`.
- Replaying them from the job's maps and starts gives the result's acres, cut and standing, for each field and in all. It also gives each grower's grain in each of the five places.
- Every move leaves each cart on open ground, and a cart moves one cell at a time or by road from gate to gate (rule 1).
- Whenever grain leaves a tank or enters a cart, the cart is alongside the spout both before and after the move (rule 2).
- No load holds two growers' grain unless each has listed the other (rule 4), or holds more than the job says that it can (rule 5).
- No cart ends a trip by road with more than its carry-on weight aboard (rule 12).

A comparison's three outcomes are the plans for the job, the job with the cart, and the job with the truck. Each number in a change is the difference between two of them. A comparison never accepts an extra machine that's loaded.

Replanning loses and invents no grain (rule 11). Each grower's grain in the job that `job_at` returns, plus what the plan had stored by that time, equals their grain in the old job. "By that time" means in the plan whose rain comes then. The new job's rain is nearer by that time. That a tank holds only the grain of its field's grower is *checked on every call* of `job_at`.

A call gives `failed` just when `find_problem` finds something, or when `job_at` is given a time after the rain. A comparison may also refuse an extra machine that has a start, and which ones it refuses is only tested.

### Where the proofs stop
- **They're about calls that return.** The code that chooses the moves isn't proved. Rules 1, 2, 4, 5 and 12 are *checked on every move* (src/farm.stet and src/grain.stet), and what's proved is that the check lets no breach through. A move that it refused would abort the call. That this never happens, and that a call ends at all, are only tested.
- **They don't say that anything gets done, or done well.** A plan in which no machine moved would meet them all. So rules 7 and 8, which way a field is cut, where the trucks go, and when and where a cart carries on, are only tested. A comparison is the true difference between two plans, but either may be poor.
- **They take each move at its end, and say nothing of its `start_ms`.** So it's only tested that a cart doesn't set off into a cell that's still being cut, or onto the road with too much aboard, and that no machine makes two moves at once. A move that the rain cuts short isn't covered.
- **They don't know where a truck is.** That it's only loaded at its cart's gate, and only emptied at the store, is checked on every move, but that check is only tested.
- **They don't know when a machine is ready.** Rule 10 is only tested.
- **Of the job that `job_at` returns, they only cover each grower's total and the rain.** It's only tested that each machine has the right place, load and wait, that a truck keeps the tipping that's done, that the right cells are open, that carry-on weights and other figures are kept, and that the job is never refused.
- **They count cells and milliseconds.** Turning cells into acres, how long each move takes, and which cause or kind of work each moment goes under on a time sheet (rule 9) are only tested.
- **They leave some things out.** `cut_by_ms`, `calls`, the ways that harvesters take, and what `find_problem` finds are only tested.
- **They stop short of C.** The C interface is only tested, as is the last step of handing each move to your `visit`, and that `plan_moves` gives the same result as `plan`. The proofs about the moves assume that `visit` doesn't call the library.

### Only tested
Four judges in tests/ go over the plans for random jobs, with and without starts and carry-on weights, and each works its answers out for itself:

| Judge | What it tests |
|-|-|
| The referee | It replays the moves, and tests rules 1 to 6 and 12 again. Each move takes just the time that the job's figures give, no machine does two things at once or moves before it's ready, and no cart enters a cell before its cutting has ended. The acres, the accounts, the finishing times and the job that `job_at` returns agree with the moves. |
| The timekeeper | It keeps a second set of time sheets, by rule 9 and the meaning of each cause, which the plan's must match to the millisecond. |
| The lookout | It foresees each harvester's stop. The one that would stop first gets the nearest free cart, and no free cart is left standing that could serve one. |
| The foreman | Rule 8 holds at every moment, and no more trucks go than it asks for, in the right order. No truck sets off for a field without a cart while one that needs trucks has a cart, or goes between fields more than half full. A truck leaves when it should, and the fullest is loaded first. A cart carries its leftover on just when it should. A cart or a truck that otherwise changes fields goes to the one that has fewest. |

Other tests of random jobs show that in dry weather all of the crop and the grain aboard reach the store (rule 7), even after replanning, that replanning sets a tip back by less than a second, that most of a long, narrow field is cut lengthwise, that a machine that isn't ready changes nothing for the others (rule 10), that rain only cuts a plan short, that growers who all share get the moves that one grower would, and that `find_problem` agrees with a plain model. Unloading starts at a meeting's predicted time, unless another harvester is unloaded in the meantime. The choice of strips and of meeting places is tested on small cases, and nothing tests how close a plan is to the best.
