# Notes
## Rules that must always hold
1. A cart never drives through standing crop.
2. Grain leaves a harvester only while a cart is alongside its spout.
3. Every kilogram that's cut, or was aboard at the start, is in a tank, a cart, a truck or the store, under its own grower's name.
4. Different growers' grain never shares a load unless they all allow it.
5. No tank, cart or truck holds more than it can.
6. Nothing is counted after the rain, and every moment of every machine before it is counted once.
7. With a harvester, a cart, a truck and enough dry weather, all of the crop reaches the store. So does the grain aboard at the start, for which a tank needs a cart and a truck, and a cart needs a truck.
8. A truck, empty or loaded, never stands at the gate of a field without a cart while the carts held at another gate hold more grain than there's room for in the trucks at that gate or on the road to it. A cart is *held* when it stands loaded at a gate, waiting for a truck. A field is *without a cart* when no cart is in it or on the road to it.
9. When a harvester has to be emptied and no cart has been sent to it, its time goes to `no_truck` while a cart is held at its own field's gate, or while its field is without a cart and a cart is held at any other gate. Otherwise it goes to `no_cart`.
10. Until a machine is ready it does nothing, and the others work as if it and its load weren't there. So it isn't held, isn't a field's cart and offers no room. An empty one that isn't ready until after the rain changes nothing for the others.
11. Replanning keeps the tipping that's done, and loses and invents nothing. For each grower, the grain stored by a time and the grain in the job at that time add up to the old job's. That job is never refused.
12. No cart takes more than its carry-on weight on the road.

They all hold from any start that's accepted.

## Other rules that a user would notice
These are the ones that neither SPEC.md nor README.md gives.

### The job and its plan
- The store isn't a load, and keeps an account for each grower.
- Each field has a road time from the one before it, and further fields are reached by adding those up.
- The plan ends at the rain, for the trucks too, and says where the grain is at that moment. It only ends sooner once all of the grain is stored, including what was aboard.
- A move only counts once it has ended. Grain that's being transferred when the rain comes is where it was before.
- A comparison doesn't count `not_ready` as halted.

### Starts
- A harvester without a start faces east.
- A start is refused if it names a field or a grower that the job doesn't have, isn't on open ground that's joined to the gate by open ground, or holds too much or a mix that isn't allowed. A cart's mix includes its field's grower, even if it has none of their grain yet. A loaded harvester's is refused if it has no open cell beside it, and a truck's if it has too many seconds of a tip done, wherever it starts and whatever it holds.
- A start's list of grain is in the order of the job's growers. It may stop short, but one that's too long is refused, even if it ends in zeros.
- A comparison's extra machine has its start checked in the same way, and a problem names it as the last of its kind.
- A cell may yield more than the tank of a harvester that isn't ready until after the rain.

### The job at a given time
- A machine that's partway along a road starts at its destination, ready when it would arrive, rounded up to a second. One that would set off at that very time isn't on the road yet, and one that isn't ready keeps the rest of its wait.
- A tip's seconds are rounded down, and include any from the truck's old start. A truck that isn't ready yet keeps its figure, and any other that isn't tipping has 0.
- A time after the plan's end gives the finished state. An empty machine that was on the road as the plan ended is at its destination, with whatever is left of its trip as a wait.

### Harvesters
- A harvester works the field that it starts in, and then goes to the earliest with free crop. It leaves a field empty, and never unloads straight into a truck, so with no cart it cuts one tankful.
- Every harvester cuts one cell wide. A strip runs in any of the four directions, whichever way the crop was sown. A long, narrow field is cut lengthwise, apart from a few strips across it, mostly at its ends.
- A tank is full when the next cell's yield wouldn't fit.
- A harvester slows down for a cart that's slower than it. Where no cart can run beside it, a full harvester turns on the spot until its spout is over open ground. A turn that only points the spout counts as `spout_blocked`, even at the end of a field.
- A harvester's wait is `cart_on_its_way` once a cart has been sent to it, as on the drive back from the gate. A cart that's still on the road to the field hasn't been sent.
- A harvester that can't reach any free crop waits under `no_way_in`, whatever its tank holds. Once the last strip has been taken, it waits to be emptied, or leaves if it's empty.

### Carts
- A cart aims to meet a harvester at 70% of a tank, and earlier if the spout side is about to be blocked. The harvester that would stop first gets the nearest free cart that's empty or has room for more than that. Nearest means quickest if nothing were in the way.
- A meeting may count on another harvester's cutting, and is late if that one is unloaded in the meantime. If a harvester had stopped before a cart was sent, the call's `stop_ms` is the time of sending.
- A cart loads the fullest truck at the gate that has room, and may share with all of the grain in the cart.
- Carts spread evenly over the fields with grain to collect that a harvester has started in or set out for, also back up the list, and a tie goes to the earliest. A cart only leaves such a field for one that has at least two fewer.
- A cart or a truck that's needed nowhere yet waits in its field if that has crop, and otherwise goes to the earliest that has.
- A cart that may not carry its leftover on, or would go nowhere, leaves as soon as that changes. It doesn't wait for a truck that's on the road, or that another cart is loading. From the moment that it sets off, its load counts as the next field's.

### Trucks
A truck at a gate goes by the first of these that applies. An empty one at the store goes by the third.
- **A load that can't be added to goes to the store.** That's when the truck is full, or its load can't share with the field's grain or with that of a cart that's held there. It's also when no more can come, as no cart is ready, or no harvester and no loaded cart.
- **Held carts call the trucks of a field without a cart** (rule 8). They go in the job's order, to the earliest field that's short of room, until it has enough. Room that a cart is filling at that moment doesn't count, nor does that of a truck whose load can't share there. Other room counts in full, even for held carts whose loads can't share with each other.
- **Trucks spread evenly over the fields that need them,** which are those that need a cart or have a loaded one, and a tie goes to the earliest. While any of those has a cart, they spread over just the ones that do. A truck only leaves a field that needs it if it's empty, that field is one that they spread over, the harvesters have got to a later one, and it goes to one that has at least two fewer.

A part load that's called or spread to another field goes to the store instead if it's more than half a truck, or can't share there. So does one that has no field to wait in or go to.
