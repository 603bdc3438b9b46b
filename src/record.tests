import ./small_plan { current_pages, moment, record_with, two_stores }

fn Record.owed(self) -> List<Text> { @unconfirmed_withdrawals().map(order => order.id) }

test "a release goes ahead without a spare store, whose order has to be withdrawn" {
  var record = record_with([:scheduled, :unconfirmed("down"), :scheduled])
  record.decide(two_stores(), current_pages())
  expect record.decision == :go and record.owed() == ["first-a.en"]
}

test "without a required language, everything has to be withdrawn" {
  var record = record_with([:unconfirmed("down"), :scheduled, :withdrawn])
  record.decide(two_stores(), current_pages())
  expect record.decision == :postpone("no store confirmed the schedule for ja")
  expect record.owed() == ["first-a.ja", "first-a.en"]
}

test "a schedule for another moment, other pages, another url or a lost territory doesn't count" {
  var plan = two_stores(), current = current_pages()
  match each(0..4) {
    0 => plan.release_at = moment + 1s
    1 => current["ja"] = ["k"]
    2 => plan.stores[0].url = "https://moved.example"
    else => plan.stores[0].licenses["ja"] = ["KR"]
  }

  var record = record_with([:scheduled, :scheduled, :scheduled])
  record.decide(plan, current)
  expect record.decision is :postpone(_) and record.owed().size == 3
}

test "each standing is saved in the form that record.json has always had, and read back" {
  (standing, saved) = each(
    (Standing.unconfirmed("down"), `{"unconfirmed":"down"}`),
    (Standing.absent, `{"unconfirmed":"the store has no such schedule"}`),
    (Standing.pending, `"pending"`),
    (Standing.scheduled, `"scheduled"`),
    (Standing.withdrawn, `"withdrawn"`),
  )

  record = record_with([standing])
  text = json.encode(record)
  expect text.contains("\"standing\":{saved}") and json.decode_saved<Record>(text) == record
}
