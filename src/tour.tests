import ./helpers/samples { march, sample_tour, with_confirmed, with_limit, zigzag_tour }

test "each join lowers the neighbors' shares, and a departure raises them again" {
  var tour = sample_tour()
  tour.join(0, Quote { revision: 1, price: 960 }, march(1), 0)
  tour.join(1, Quote { revision: 2, price: 840 }, march(1), 0)
  expect tour.shares() == [600, 840, 0, 0, 0] and tour.travel_cost() == 1440
  tour.join(2, Quote { revision: 3, price: 440 }, march(15), 0)
  expect tour.shares() == [560, 680, 440, 0, 0] and tour.travel_cost() == 1680
  tour.leave(1, tour.quote(1), march(15))
  expect tour.shares() == [840, 0, 600, 0, 0]
}

test "a ranch can't join if a neighbor would pay more" {
  var tour = with_confirmed(zigzag_tour(), [0, 2])
  expect tour.join(1, tour.quote(1), march(1), 0) fails Refusal.raises_price_of(0)
}

test "a quote is out of date after a neighbor joins, even if they've left again" {
  var tour = sample_tour()
  shown = tour.quote(0)
  tour.join(1, tour.quote(1), march(1), 0)
  expect tour.join(0, shown, march(1), 0) fails Refusal.out_of_date
  tour.leave(1, tour.quote(1), march(1))
  expect tour.quote(0).price == shown.price
  expect tour.join(0, shown, march(1), 0) fails Refusal.out_of_date
}

test "a tour is open through its last day for bookings, and flown three days after flying" {
  phases = [15, 16, 20, 21, 23, 24].map(day => sample_tour().phase(march(day)))
  expect phases == [:open, :closed, :closed, :flying_day_over, :flying_day_over, :flown]
  expect Tour { ..sample_tour(), is_canceled: true }.phase(march(each(1, 21, 24))) is :canceled
}

test "a tour may fly on the calendar's last day" {
  var tour = sample_tour()
  tour.details.flies_on = Date.of(9999, 12, 31) else panic("that's a date")
  expect tour.phase(march(1)) is :open and tour.phase(tour.details.flies_on) is :closed
}

test "a day ends at midnight in Darwin" {
  midnight = march(15).start_of_day() + 14h + 30m
  expect today(midnight - 1ms) == march(15) and today(midnight) == march(16)
}

test "a limit outdates quotes only if it moves someone" {
  waiting = with_limit(with_limit(sample_tour(), 0, 600), 1, 839.99)
  expect waiting.quote(2) == sample_tour().quote(2) and waiting.travel_cost() == 0
  joined = with_limit(waiting, 1, 840)
  expect joined.agreed == [600, 840, none, none, none] and joined.revision == 2
}

test "a limit that arrives late doesn't undo a newer one" {
  var tour = with_limit(sample_tour(), 0, 500)
  expect tour.set_limit(
    0,
    960,
    sample_tour().position(0, march(1)),
    march(1),
    1,
  ) fails Refusal.out_of_date
}

test "when bookings close, only a confirmed ranch keeps its limit" {
  tour = with_limit(with_limit(sample_tour(), 0, 960), 1, 500)
  expect tour.is_waiting(1, march(15)) and not tour.is_waiting(1, march(16))
  expect tour.limit(0, march(16)) == 960 and tour.limit(1, march(16)) is none
}
