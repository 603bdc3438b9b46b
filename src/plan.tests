import ./small_plan { moment, two_stores }

const minutes_in_a_day = 1440

test "just the 36 whole numbers of minutes that divide a day can be a slot" {
  for seconds in 0..=2 * 60 * minutes_in_a_day by 10 {
    minutes = seconds / 60
    is_valid = seconds % 60 == 0 and minutes > 0 and minutes_in_a_day % minutes == 0
    expect (Slot.of(Span { duration: 1s * seconds }) is not none) == is_valid
  }
}

// The rule in README.md, by going through the day's slots.
fn first_slot_from(slots: [Moment], release_at: Moment) -> Moment {
  slots.filter(slot => slot >= release_at).min() else panic("there's a slot")
}

test "a store's time is its first slot at or after release_at" {
  midnight = each(moment - 8h, Moment.epoch() - 24h)
  var plan = two_stores()
  for minutes in 1..=minutes_in_a_day {
    if minutes_in_a_day % minutes != 0 { continue }
    length = 1m * minutes
    plan.stores[0].slot = Span { duration: length }
    slots = List.filled_by(minutes_in_a_day / minutes + 1, index => midnight + length * index)
    for start in [midnight, midnight + 24h - length] {
      for offset in [0s, 1us, length / 2 - 1us, length / 2, length / 2 + 1us, length - 1us] {
        plan.release_at = start + offset
        expect plan.time_of(plan.stores[0]) == first_slot_from(slots, plan.release_at)
        expect plan.time_of(plan.stores[1]) == plan.release_at
      }
    }
  }
}
