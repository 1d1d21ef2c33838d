# Notes
## Open questions
- **Does rule 9 outrank "a plan for a single field is unchanged"?** The ticket that brought in rules 8 and 9 asked for both, and they clash when a harvester lets go of a loaded cart on the gate itself while another harvester waits. Rule 9 was kept, so that wait is `no_truck` from that moment. The moves are the same either way.
- **Should a call say when a waiting harvester filled up?** If it had stopped before a cart was sent, `stop_ms` is the time of sending, so a chart of the calls doesn't show that wait. The time sheets do. It could be the time that it stopped instead.
- **Should a meeting allow for another harvester's unloading?** A cart may count on a way that another harvester is about to cut, and is late if that one is then unloaded. In random jobs of a real size, 3 of 60,000 meetings were late, by up to two minutes. Keeping to ground that's already cut would make the predictions exact, but some meetings later.
- **Are the plans good enough to hire by?** The strips are chosen one at a time, so plans are slow along slanted edges, and an extra machine can show a loss by chance (README.md has figures). A comparison could keep the best of several plans for each fleet, but would take that many times as long.

## Rules that must always hold
1. A cart never drives through standing crop.
2. Grain leaves a harvester only while a cart is alongside its spout.
3. Every kilogram cut is in a tank, a cart, a truck or the store, under its own grower's name.
4. Different growers' grain never shares a load unless they all allow it.
5. No tank, cart or truck holds more than it can.
6. Nothing is counted after the rain, and every moment of every machine before it is counted once.
7. With a harvester, a cart, a truck and enough dry weather, all of the crop reaches the store.
8. An empty truck never stands at the gate of a field without a cart while the carts held at another gate hold more grain than there's room for in the trucks at that gate or on the road to it. A cart is *held* when it stands loaded at a gate, waiting for a truck. A field is *without a cart* when no cart is in it or on the road to it.
9. When a harvester has to be emptied and no cart has been sent to it, its time goes to `no_truck` while a cart is held at its own field's gate, or while its field is without a cart and a cart is held at any other gate. Otherwise it goes to `no_cart`.

## Other rules that a user would notice
- Growers allow a shared load by listing each other, and every two growers in a load must have done so. One grower's word isn't enough.
- The store isn't a load. It keeps an account for each grower.
- The machines work down the planner's list of fields as one crew, so two crews far apart are two jobs.
- Each field has a road time from the one before it, and further fields are reached by adding those up.
- The plan ends at the rain, for the trucks too, and says where the grain is at that moment.
- A job has one kind of grain and one store, where trucks never queue.
- Time is working time. Nights, breaks, refueling and breakdowns aren't modeled.
- Every harvester cuts one cell wide. A strip runs in any of the four directions, whichever way the crop was sown.
- Machines don't block each other, and several may be in one cell. A cart turns in no time.
- A move only counts once it has ended. Grain that's being transferred when the rain comes is where it was before.
- A tank is full when the next cell's yield wouldn't fit.
- A cart aims to meet a harvester at 70% of a tank, and earlier if the spout side is about to be blocked. The harvester that would stop first gets the nearest free cart that's empty or has room for more than that. Nearest means quickest if nothing were in the way.
- A harvester slows down for a cart that's slower than it.
- Where no cart can run beside it, a full harvester turns on the spot until its spout is over open ground. A turn that only points the spout counts as `spout_blocked`, even at the end of a field.
- A harvester never unloads straight into a truck, so with no cart it cuts one tankful.
- Harvesters and carts leave a field empty, so only a truck ever carries several growers' grain.
- A cart loads the fullest truck at the gate that has room.
- Carts and trucks spread evenly over the fields with grain that the harvesters have set out for, and a tie goes to the earliest.
- A truck leaves when it's full or its field is cleared. It takes a part load on to the next field if the growers allow it.
- Under rule 8, trucks go in the job's order, to the earliest field that's short of room, until it has enough. Room that a cart is filling at that moment doesn't count.
- A harvester's wait is `cart_on_its_way` once a cart has been sent to it, as on the drive back from the gate. A cart that's still on the road to the field hasn't been sent.
- A harvester that can't reach any free crop waits under `no_way_in`, whatever its tank holds. Once the last strip has been taken, it waits to be emptied, or leaves if it's empty.
