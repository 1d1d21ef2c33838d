# Keeping the Combines Moving
A library, called from C, that plans how harvesters, grain carts and trucks bring in a crop before the rain.

You give it field maps with yields, the machines and the road times. It cuts each field strip by strip, predicts each full tank, and sends a cart over cut ground to unload the harvester on the move. It returns the acres finished, each machine's idle time by cause, where each grower's grain is, and what an extra cart or truck would change.

## Try it
    stet release combines.stet --lib c -o out
    cc -O2 -iquote out hosts/c/planner.c out/combines_rt.c out/combines_try.c out/libcombines.a -pthread -lm -o out/planner
    out/planner

hosts/c/planner.c is a small caller to start from. It prints this, and then a map of the field at the rain:

    Cut before the rain: 80.5 acres, with 21.6 left standing
      Alvarez  241.0 t stored,   0.0 t on the way,   0.0 t standing
      Brandt    59.0 t stored,  73.2 t on the way, 102.0 t standing
    Harvesters' idle time:
      no cart            52 min ***********
      cart on its way    24 min *****
      no truck          119 min ************************
      spout blocked      15 min ****
      unloading           1 min *
    An extra cart  +15.1 acres, +50.0 t stored,  -82 min idle
    An extra truck +20.1 acres, +100.0 t stored, -112 min idle

## The calls
out/combines.h describes every struct and field. Each name of a quantity ends with its unit.

| Call | What it gives |
|-|-|
| `combines_plan(&job)` | Acres, time sheets, each grower's account, and each cart's call with its predicted full tank |
| `combines_compare(&job, &cart, &truck)` | The same, and the change from adding that cart, or that truck |
| `combines_plan_moves(&job, visit, context)` | The same plan, with each timed move passed to `visit`, for maps and charts |
| `combines_find_problem(&job)` | What's wrong with a job, such as crop that can't be reached from the gate |
| `combines_describe_problem`, `combines_describe_cause` | Words for a problem, or for a cause of idle time |

A job that makes no sense gives a `failed` result. A number outside its range, such as a speed of 0, aborts a plain call, so use the `combines_try_` forms for input that you haven't checked. Free those results with `combines_free_heap`, and a plain call's with the `combines_drop_` function for its type.

The plan is a good one, but not the best possible. So a change of a few percent from an extra machine, either way, may only mean that the strips fell differently. A season of 10,000 acres, with 8 harvesters, 8 carts and 24 trucks, takes about 5 s and 30 MB to plan, and a comparison plans it three times.

## What's proved, checked and tested
**Proved**
- In what `plan` and `compare` return, each grower's grain that's standing, in tanks, in carts, in trucks and in the store adds up to exactly what their fields' maps yield.
- Each machine's time sheet adds up to the time on the clock. Copying the sheets into the result, and the cause that each moment is put under, are only tested.

**Checked on every move.** The code that chooses the moves isn't proved. Each move goes through a check (src/farm.stet and src/grain.stet), and one that's refused would stop the call. The check is proved to let nothing through that breaks these:
- A cart is only ever on open ground, and moves one cell at a time or by road from gate to gate.
- A cart only gains grain, and a tank only loses it, with the cart alongside the spout both before and after the move.
- No load holds two growers' grain unless each has listed the other, or holds more than its capacity.

**Only tested.** A separate referee (tests/referee.tests) replays the moves of random jobs. It tests the rules above again, and also that:
- no move is refused, and with one machine of each kind and no rain, all of the crop reaches the store
- the times are possible, so no machine is too fast or does two things at once, no cart enters a cell before its cutting has ended, and nothing ends after the rain
- the acres, and the places that the result gives for the grain, agree with the moves

A foreman (tests/foreman.tests) watches the idle machines of random jobs, and tests at every moment that:
- no empty truck stands in a field without a cart while carts that are held at another gate lack a truck for their grain
- a harvester that no cart has been sent to has its wait put down to the truck just when a cart is held at its own gate, or at any gate if its field is without a cart

Other tests cover the choice of strips and meetings, the predicted times, the comparison and the C interface.
