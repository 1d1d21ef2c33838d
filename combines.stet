// Plans a grain harvest for a planner that's written in C.
