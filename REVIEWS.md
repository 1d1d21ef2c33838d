# Reviews
## 2027-01-09, after carrying a leftover on
### What I tried
Everything went through the release's C interface.
- 300,000 random jobs with starts, carry-on weights, up to five growers, ties and roads of 0 s, each replanned twice. None stopped, hung, was refused, lost grain, left any unstored or had a machine make two moves at once.
- Bad kinds and extreme numbers, four threads at once, a `visit` that calls the library, and using `job_at`'s job after the old one was overwritten. I found nothing.
- Fifteen shapes of field, and up to 2,000 fields and growers, for time.
- 26,000 days of a real size, each with one more cart and one more truck, and most with carry-on weights too. That found the bugs below.

Unless a case says otherwise, it has these. Strips are 900 cm, there's one grower, and the rain comes in 28,800 s. A field has 60 rows and 60 columns, with its gate at row 0, column 0 and 100 kg in every other cell. The machines are those of hosts/c/planner.c. A harvester that starts in a field is empty on its gate, facing east, and other machines have no start.

### Bugs
Both need a field that has a harvester and no cart. Both plans keep to the letter of NOTES.md, rule 8 included, so its rules for trucks would have to change too. I count them because they do the harm of the ticket "Empty trucks wait for carts that are waiting for trucks".

**1. Empty trucks go to fields with no cart, so an extra truck loses over a quarter of the day.**
- *Input:* three fields, 1,200 s apart and each 600 s from the store, with a harvester starting in each. One cart and two trucks. Compare it with a third truck.
- *Right answer:* a gain, or about no change. The only cart is in field 0 all day, so no truck can be loaded anywhere else. A foreman could park the third truck and lose nothing.
- *What it did:* 74.8 acres with two trucks, and **-20.6 acres and -100 t stored** for the third, which is worse than the 67.5 acres of one truck. With three, no truck goes from the store to field 0. They nearly always go to field 2, wait until the cart is held, and then drive 2,400 s to it. Truck 2 stands empty in field 1, which is nearer, from 3,457 s until the rain. The cart is held for 17,113 s.
- *It isn't chance.* Of 1,296 such jobs with round numbers and fewer carts than fields, 51 lost over 10% of their acres to one more truck, and the worst lost 33%. README.md warns only of a small loss, and its worst is 11%.

**2. A truck with a small part load stands all day in a field with no cart, while the only cart waits for trucks.**
- *Input:* two fields, 600 s apart and each 1,200 s from the store, with a harvester starting in each. One cart and two trucks. Truck 1 starts at field 1's gate with 500 kg of its 25,000.
- *Right answer:* about the 75.6 acres and 350 t stored that it plans if that truck starts empty. The truck has 24.5 t of room for the same grower's grain, ten minutes from the held cart.
- *What it did:* **48.6 acres and 175 t.** Truck 1 has all 28,800 s under `no_grain`, and the cart has 17,885 s under `no_truck`.
- It also happens when every truck starts empty. In one random day, a truck took a cart's last 504 kg to a field with no cart, and stood there for five hours.

### For the owner to decide
- **Should frequent replanning keep a truck's tipping?** `job_at` drops an unfinished move, as asked, so a tip begins again. Taking planner.c's job forward 300 s at a time, with its 600 s tip, cuts 25.4 acres and **stores nothing**. One plan cuts 80.5 and stores 300 t. Nothing warns of this.
- **Should a leftover that can't share with the next field still hold its cart** (the open question in NOTES.md)? I tried a cart with 2 t and its only truck an hour away, two hours before the rain. It cut 7.9 acres, against 10.7 if the growers share.
- **Should an empty truck's room count for two held carts that can't share?** With 2 t in each, only one of two empty trucks was called. The second cart was still held after 40 minutes, while the other truck stood empty ten minutes away.
- **Is a large loss from a cart or a carry-on weight acceptable?** Of 24,600 random days, 8 lost over 10% of their acres to one more cart, and the worst lost 28%. Carry-on weights of half a load lost over 10% on 34 days, and 22% at worst.
- **Do scattered obstacles matter?** README.md says that plans are poorest along slanted edges, but poles and trees can cost more. In a field of 90 by 90 cells, 8 blocked ones tripled a harvester's driving, and the cutting ended 10% later. A 10,000-acre season with 600 cm strips and 20 s turns took 20 s to plan, and 151 s with a tree every 30 m.
- **Is one huge field still fast enough?** One of 720 by 720 cells, with 8 harvesters, 8 carts and 24 trucks, took 75 s. README.md says about 30 s.
