// Shows the tests what the crew intends, which can't be told from the farm or the moves.

// Returns the steps that a harvester has yet to finish.
pub fn route_of(crew: Crew, harvester: Size) -> read Deque<Step> {
  crew.harvesters[harvester].route
}

// Returns the cart that has been sent to a harvester, and that it hasn't let go of.
pub fn cart_sent_to(crew: Crew, harvester: Size) -> Size? {
  crew.harvesters[harvester].appointment?.cart
}
