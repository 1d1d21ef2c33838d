# Reviews
## 2027-01-09, a second look: strips, short waits and large fleets
### What I tried
Everything went through the release's C interface. I left alone what the review below found.
- About 2,300 plans for plain rectangles, whose best time is easy to work out, with one to four harvesters, either spout, and with and without a headland. That found the bug.
- 1,500 random days, each with 17 single changes that should help, such as a larger tank, a faster machine, a nearer store or an extra machine of another size.
- Replanning 16 days at each minute of three hours, a harvester that's briefly not ready, and fleets of up to 50 harvesters.
- Round and slanted fields with strips down to 200 cm, and fleets that lack a kind of machine. I found nothing new.
- `job_at` of a `job_at`, correcting its lists with the caller's own memory, and heaps that run out, under valgrind. Nothing was shared, leaked or misread.

Unless a case says otherwise, strips are 900 cm and there's one grower. A field is 600 s from the store, with its gate at row 0, column 0 and 100 kg in every other cell. The machines are those of hosts/c/planner.c, with no starts.

### Bug
**A long, narrow field is cut crosswise, with an empty drive back after each strip, which loses 40% of the acres.**
- *Input:* one field of 12 rows and 120 columns (108 m by 1,080 m), with one harvester, one cart and two trucks. The rain comes in 7,200 s.
- *Right answer:* about 25.7 acres, by cutting it lengthwise. That's what it plans if the same harvester only drives *slower*, at 10,000 m/h in place of 14,000. With 13 rows it plans 25.8.
- *What it did:* **15.2 acres,** with 3,334 s of driving against 242 s. After row 0, the harvester cuts 11 cells south, turns about, drives back over them, moves over one column, and does it again. The time goes under driving, so the idle chart shows only 91 s, and nothing warns the user.
- *It isn't chance.* It happens with 10 to 12 rows, and the same with rows and columns exchanged. At 20,000 m/h it's 9 to 18 rows, and with 5 s turns as well it's 6 to 24. Four such fields of 12 rows, 300 s apart, get 57.6 acres in 28,800 s, and 99.7 with the slower harvester. README.md says that plans are poorest in a triangle, with 25% of the time spent driving and turning. Here it's 47%.
- *Several harvesters do it inside a headland too,* where one alone didn't. Take a field of 20 rows and 180 columns whose edge cells are open, with 4 carts and 12 trucks. Four harvesters with right spouts cut it crosswise and finish at **7,638 s**. Three of them finish at 5,964 s, and four with left spouts at 4,690 s.

### For the owner to decide
- **Should carts and trucks leave a harvester that's about to be ready?** Rule 10 has them do so, however short its wait, and replanning after a small breakdown is just that case. Take two fields of 60 by 60 cells, 1,800 s apart, with a harvester, a cart and two trucks starting on each gate, and the rain in 14,400 s. That plans 104.0 acres and 450 t stored. If field 1's harvester is ready in **1 s**, it plans **92.6 acres and 350 t**. Field 1's cart and trucks set off for field 0, and a second later field 0's set off for field 1, so they pass on the road and neither field has a cart for half an hour. A wait of 60 s gives 89.7 acres.
- **Should a truck that's all but full go on to the next field?** NOTES.md says that a part load does. Take a field of 10 by 25 cells, and one of 60 by 60 that's 1,200 s on, with one machine of each kind and the rain in 14,400 s. The truck takes 24,900 kg to the second field for its last 100 kg, and sets off for the store 45 minutes late. That plans 26.7 acres and 75 t stored. With 100 kg more in the first field, it's 31.2 acres and 125 t.
- **How large a fleet has to plan quickly?** I gave each harvester its own field of 80 by 80 cells, a cart and three trucks, with slightly different speeds, for ten hours. 8 harvesters took 0.14 s, 16 took 1.2 s, 32 took 13 s and **50 took 73 s**, and a comparison makes three plans. README.md only gives times for 8.

## 2027-01-09, after carrying a leftover on
### What I tried
Everything went through the release's C interface.
- 300,000 random jobs with starts, carry-on weights, up to five growers, ties and roads of 0 s, each replanned twice. None stopped, hung, was refused, lost grain, left any unstored or had a machine make two moves at once.
- Bad kinds and extreme numbers, four threads at once, a `visit` that calls the library, and using `job_at`'s job after the old one was overwritten. I found nothing.
- Fifteen shapes of field, and up to 2,000 fields and growers, for time.
- 26,000 days of a real size, each with one more cart and one more truck, and most with carry-on weights too. That found the bugs below.

Unless a case says otherwise, it has these. Strips are 900 cm, there's one grower, and the rain comes in 28,800 s. A field has 60 rows and 60 columns, with its gate at row 0, column 0 and 100 kg in every other cell. The machines are those of hosts/c/planner.c. A harvester that starts in a field is empty on its gate, facing east, and other machines have no start.

### Bugs
Both need a field that has a harvester and no cart. Both plans keep to the letter of NOTES.md, rule 8 included, so its rules for trucks would have to change too. I count them because they do the harm of the ticket "Empty trucks wait for carts that are waiting for trucks".

**1. Empty trucks go to fields with no cart, so an extra truck loses over a quarter of the day.**
- *Input:* three fields, 1,200 s apart and each 600 s from the store, with a harvester starting in each. One cart and two trucks. Compare it with a third truck.
- *Right answer:* a gain, or about no change. The only cart is in field 0 all day, so no truck can be loaded anywhere else. A foreman could park the third truck and lose nothing.
- *What it did:* 74.8 acres with two trucks, and **-20.6 acres and -100 t stored** for the third, which is worse than the 67.5 acres of one truck. With three, no truck goes from the store to field 0. They nearly always go to field 2, wait until the cart is held, and then drive 2,400 s to it. Truck 2 stands empty in field 1, which is nearer, from 3,457 s until the rain. The cart is held for 17,113 s.
- *It isn't chance.* Of 1,296 such jobs with round numbers and fewer carts than fields, 51 lost over 10% of their acres to one more truck, and the worst lost 33%. README.md warns only of a small loss, and its worst is 11%.

**2. A truck with a small part load stands all day in a field with no cart, while the only cart waits for trucks.**
- *Input:* two fields, 600 s apart and each 1,200 s from the store, with a harvester starting in each. One cart and two trucks. Truck 1 starts at field 1's gate with 500 kg of its 25,000.
- *Right answer:* about the 75.6 acres and 350 t stored that it plans if that truck starts empty. The truck has 24.5 t of room for the same grower's grain, ten minutes from the held cart.
- *What it did:* **48.6 acres and 175 t.** Truck 1 has all 28,800 s under `no_grain`, and the cart has 17,885 s under `no_truck`.
- It also happens when every truck starts empty. In one random day, a truck took a cart's last 504 kg to a field with no cart, and stood there for five hours.

### For the owner to decide
- **Should frequent replanning keep a truck's tipping?** `job_at` drops an unfinished move, as asked, so a tip begins again. Taking planner.c's job forward 300 s at a time, with its 600 s tip, cuts 25.4 acres and **stores nothing**. One plan cuts 80.5 and stores 300 t. Nothing warns of this.
- **Should a leftover that can't share with the next field still hold its cart** (the open question in NOTES.md)? I tried a cart with 2 t and its only truck an hour away, two hours before the rain. It cut 7.9 acres, against 10.7 if the growers share.
- **Should an empty truck's room count for two held carts that can't share?** With 2 t in each, only one of two empty trucks was called. The second cart was still held after 40 minutes, while the other truck stood empty ten minutes away.
- **Is a large loss from a cart or a carry-on weight acceptable?** Of 24,600 random days, 8 lost over 10% of their acres to one more cart, and the worst lost 28%. Carry-on weights of half a load lost over 10% on 34 days, and 22% at worst.
- **Do scattered obstacles matter?** README.md says that plans are poorest along slanted edges, but poles and trees can cost more. In a field of 90 by 90 cells, 8 blocked ones tripled a harvester's driving, and the cutting ended 10% later. A 10,000-acre season with 600 cm strips and 20 s turns took 20 s to plan, and 151 s with a tree every 30 m.
- **Is one huge field still fast enough?** One of 720 by 720 cells, with 8 harvesters, 8 carts and 24 trucks, took 75 s. README.md says about 30 s.
