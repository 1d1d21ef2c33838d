import ./samples { field, job_of }

fn ledger_with(shares_with: [List<Size>]) -> Ledger {
  Ledger.new(Job {
    ..job_of([field(["G"])]),
    growers: shares_with.map(list => Grower { shares_with: list }),
  })
}

fn Ledger.fill_cart(edit self, grower: Size, kg: Kg) {
  @reap(0, grower, kg)
  @tank_to_cart(0, 0, grower, kg)
}

fn Ledger.fill_truck(edit self, grower: Size, kg: Kg) {
  @fill_cart(grower, kg)
  @cart_to_truck(0, 0, kg)
}

fn Ledger.truck_accepts(self, grower: Size) -> Bool { @trucks[0].accepts(@growers, grower) }

test "a shared load is credited to each grower" {
  var ledger = ledger_with([[1], [0]])
  ledger.fill_truck(0, 700)
  ledger.fill_truck(1, 200)
  expect ledger.trucks[0].kg == 900

  ledger.truck_to_store(0)
  expect ledger.stored_kg == [700, 200] and ledger.cut_kg == [700, 200]
  expect ledger.trucks[0].kg == 0
}

test "one grower's word isn't enough to share" {
  var ledger = ledger_with([[1], []])
  first = each(0, 1)
  ledger.fill_truck(first, 1)
  expect ledger.truck_accepts(first) and not ledger.truck_accepts(1 - first)

  ledger.truck_to_store(0)
  expect ledger.truck_accepts(1 - first)
}

test "a partner's partner isn't a partner" {
  var ledger = ledger_with([[1], [0, 2], [1]])
  ledger.fill_truck(1, 10)
  expect ledger.truck_accepts(0) and ledger.truck_accepts(2)

  ledger.fill_truck(0, 10)
  expect not ledger.truck_accepts(2)
}

test "part of a mixed load has each grower's grain in proportion, to the kilogram" {
  var ledger = ledger_with([[1, 2], [0, 2], [0, 1]])
  held = [each(0, 1, 700), each(0, 2, 333), each(0, 1, 1000)]
  for grower, kg in held { ledger.fill_cart(grower, kg) }

  kg = held.sum() * each(0..=7) / 7
  ledger.cart_to_truck(0, 0, kg)
  expect ledger.trucks[0].kg == kg
  for grower, share_kg in ledger.trucks[0].kg_by_grower {
    expect share_kg + ledger.carts[0].kg_by_grower[grower] == held[grower]
    expect (share_kg * held.sum() - held[grower] * kg).abs() < max(held.sum(), 1)
  }
}

test "a truck takes none of a mixed load unless it may share with all of it" {
  var ledger = ledger_with([[1], [0, 2], [1]])
  ledger.fill_truck(2, 10)
  ledger.fill_cart(0, 1)
  ledger.fill_cart(1, 900)
  before = copy ledger
  expect ledger.cart_to_truck(0, 0, each(1, 901)) fails :not_shared
  expect ledger == before
}

test "a step that would mix, overfill or invent grain is refused" {
  var ledger = ledger_with([[], []])
  ledger.reap(0, 0, 600)
  before = copy ledger
  expect ledger.reap(0, 1, 1) fails :not_shared
  expect ledger.reap(0, 0, 401) fails :no_room
  expect ledger.tank_to_cart(0, 0, 0, 601) fails :not_held
  expect ledger.tank_to_cart(0, 0, 1, 1) fails :not_held
  expect ledger.cart_to_truck(0, 0, 1) fails :not_held
  expect ledger == before
}
