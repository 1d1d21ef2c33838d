# Notes
## Open questions
- **Should too many seconds of a tip be refused where the figure is ignored anyway?** The ticket on lost tips says both. It's refused wherever the truck starts and whatever it holds, since `job_at` never gives such a figure. It could be accepted for a truck that's empty or at a gate.
- **Should an empty truck's room count for two held carts whose loads can't share with each other?** Under rule 8 it does, so a second truck is only called once the first has loaded from one of them.

## Rules that must always hold
1. A cart never drives through standing crop.
2. Grain leaves a harvester only while a cart is alongside its spout.
3. Every kilogram that's cut, or was aboard at the start, is in a tank, a cart, a truck or the store, under its own grower's name.
4. Different growers' grain never shares a load unless they all allow it.
5. No tank, cart or truck holds more than it can.
6. Nothing is counted after the rain, and every moment of every machine before it is counted once.
7. With a harvester, a cart, a truck and enough dry weather, all of the crop reaches the store. So does the grain aboard at the start, for which a tank needs a cart and a truck, and a cart needs a truck.
8. A truck, empty or loaded, never stands at the gate of a field without a cart while the carts held at another gate hold more grain than there's room for in the trucks at that gate or on the road to it. A cart is *held* when it stands loaded at a gate, waiting for a truck. A field is *without a cart* when no cart is in it or on the road to it.
9. When a harvester has to be emptied and no cart has been sent to it, its time goes to `no_truck` while a cart is held at its own field's gate, or while its field is without a cart and a cart is held at any other gate. Otherwise it goes to `no_cart`.
10. Until a machine is ready it does nothing, and the others work as if it and its load weren't there. So it isn't held, isn't a field's cart and offers no room. An empty one that isn't ready until after the rain changes nothing for the others.
11. Replanning keeps the tipping that's done, and loses and invents nothing. For each grower, the grain stored by a time and the grain in the job at that time add up to the old job's. That job is never refused.
12. No cart takes more than its carry-on weight on the road.

They all hold from any start that's accepted.

## Other rules that a user would notice
- Growers allow a shared load by listing each other, and every two growers in a load must have done so. One grower's word isn't enough.
- The store isn't a load. It keeps an account for each grower.
- The machines are one crew, so two crews far apart are two jobs. A harvester works the field that it starts in, and then goes to the earliest with free crop. Carts and trucks follow the work, also back up the list.
- A machine without a start is ready at once, empty, at the first field's gate. A harvester faces east there.
- A start is refused if it names a field or a grower that the job doesn't have, isn't on open ground that's joined to the gate by open ground, holds too much or a mix that isn't allowed, or is a loaded harvester's with no open cell beside it.
- A cell may yield more than the tank of a harvester that isn't ready until after the rain, since that one changes nothing.
- A cart's start is also refused if the grain that it has carried in may not share a load with its field's grower's, even if it has none of that yet.
- A truck's start lists its grain in the order of the job's growers, as a cart's does the grain that it has carried in. The list may stop short, but one that's too long is refused, even if it ends in zeros.
- A truck's start may give the whole seconds of its tip that are done. If it starts loaded at the store, its first tip is that much shorter, and otherwise the figure is ignored. More than its tip time is refused, wherever it starts and whatever it holds.
- A comparison's extra cart or truck may have a start, which is checked the same way, and has to be empty. A problem names it as the last of its kind.
- A comparison makes one plan for each fleet, and doesn't count `not_ready` as halted.
- Each field has a road time from the one before it, and further fields are reached by adding those up.
- The plan ends at the rain, for the trucks too, and says where the grain is at that moment. It only ends sooner once all of the grain is stored, including what was aboard. Acres count only what this plan cuts.
- A job has one kind of grain and one store, where trucks never queue.
- Time is working time. Nights, breaks and refueling aren't modeled, and a breakdown only as a start that isn't ready.
- Every harvester cuts one cell wide. A strip runs in any of the four directions, whichever way the crop was sown.
- A long, narrow field is cut lengthwise, apart from a few strips across it, mostly at its ends.
- Machines don't block each other, and several may be in one cell. A cart turns in no time.
- A move only counts once it has ended. Grain that's being transferred when the rain comes is where it was before.
- The job at a given time drops unfinished moves in the same way. But a machine that's partway along a road starts at its destination, ready when it would arrive, rounded up to a second. One that isn't ready keeps the rest of its wait.
- A truck that's tipping at that time still has all of its grain aboard, and has the seconds that are done, rounded down, including any from its old start. One that isn't ready yet keeps its figure, and any other has 0.
- A machine that would set off at that very time isn't on the road yet.
- A time after the plan's end gives the finished state, and a time after the rain is refused. An empty machine that was on the road as the plan ended is at its destination, with whatever is left of its trip as a wait.
- A tank is full when the next cell's yield wouldn't fit.
- A cart aims to meet a harvester at 70% of a tank, and earlier if the spout side is about to be blocked. The harvester that would stop first gets the nearest free cart that's empty or has room for more than that. Nearest means quickest if nothing were in the way.
- A meeting may count on another harvester's cutting, and is late if that one is unloaded in the meantime.
- If a harvester had stopped before a cart was sent, the call's `stop_ms` is the time of sending.
- A harvester slows down for a cart that's slower than it.
- Where no cart can run beside it, a full harvester turns on the spot until its spout is over open ground. A turn that only points the spout counts as `spout_blocked`, even at the end of a field.
- A harvester never unloads straight into a truck, so with no cart it cuts one tankful.
- A harvester leaves a field empty, so a tank only holds the grain of its field's grower.
- A cart that would be held in a field with no grain left to collect leaves at once with its load, for the field that it would go to if it were empty. The load has to be no more than its carry-on weight, and allowed to share with that field's grain. Otherwise, or if it would go nowhere, it waits, and leaves as soon as it may.
- It first loads any truck that it can begin on. It doesn't wait for one that's on the road, or that another cart is loading.
- From the moment that it sets off, its load counts as the next field's, so trucks go there for it.
- A cart loads the fullest truck at the gate that has room, and may share with all of the grain in the cart.
- Part of a cart's mixed load has each grower's grain in the same proportion as the whole, to the kilogram.
- A field's only cart stays while that field has grain to collect, even if an earlier field has none.
- Carts and trucks spread evenly over the fields with grain that the harvesters have started in or set out for, and a tie goes to the earliest. Trucks also go to any field with a loaded cart. But a truck that's needed in the furthest field that the harvesters have got to, or beyond it, doesn't leave just to even them out.
- While some field that needs trucks has a cart, in it or on the road to it, the trucks spread over just those fields, and none sets off for a field without a cart. One that's waiting in a field that needs trucks but has no cart doesn't leave just to even them out.
- A truck leaves when it's full or its field is cleared. It takes a part load on to the next field if the growers allow it. But whenever one that's more than half full would go from one field to another, it goes to the store instead, and exactly half goes on. One whose load can't share with its field's grain, or with that of a cart that's held there, goes to the store.
- A part load also goes to the store when no more can come, as there's no cart, or no harvester and no loaded cart. It doesn't wait for a cart that isn't ready.
- A cart or a truck that's needed nowhere yet waits in its field if that has crop, and otherwise goes to the earliest that has.
- Under rule 8, trucks go in the job's order, loaded or not, to the earliest field that's short of room, until it has enough. One that's more than half full, or whose load can't share there, goes to the store instead, and the next is called too. Room that a cart is filling at that moment doesn't count, nor does that of a truck whose load can't share with the field's grain or a held cart's. Other room counts in full, even for two held carts whose loads can't share with each other.
- A harvester's wait is `cart_on_its_way` once a cart has been sent to it, as on the drive back from the gate. A cart that's still on the road to the field hasn't been sent.
- A harvester that can't reach any free crop waits under `no_way_in`, whatever its tank holds. Once the last strip has been taken, it waits to be emptied, or leaves if it's empty.
