# Notes
## Open questions
SPEC.md is a short brief, so these were decided here. The owner may want them otherwise.
- **How do growers allow a shared load?** Each lists the others, and every two growers in a load must have listed each other. One grower's word isn't enough.
- **Is the store a load?** No. It keeps an account for each grower.
- **Who picks the order of the fields?** The planner. The machines work down its list as one crew, so two crews far apart are two jobs.
- **How long is the road between two fields?** The brief only gives road times to storage, so each field also has a road time from the one before it. Further fields are reached by adding those up.
- **Does the rain stop the trucks too?** The plan ends at the rain, and says where the grain is at that moment.

## Rules that must always hold
1. A cart never drives through standing crop.
2. Grain leaves a harvester only while a cart is alongside its spout.
3. Every kilogram cut is in a tank, a cart, a truck or the store, under its own grower's name.
4. Different growers' grain never shares a load unless they all allow it.
5. No tank, cart or truck holds more than it can.
6. Nothing is counted after the rain, and every moment of every machine before it is counted once.
7. With a harvester, a cart, a truck and enough dry weather, all of the crop reaches the store.
