import ./small_plan { record_with, two_stores }

test "a release is reported in each territory's own time" {
  record = Record { ..record_with([:scheduled, :scheduled, :withdrawn]), decision: :go }
  expect outcome(two_stores(), record, Map()) == """
    tide-42 goes ahead at 2027-01-15T08:00:00Z.

    TERRITORY  RELEASE TIME             WHERE
    JP         2027-01-15 17:00:00 JST  ja at a
    US         2027-01-15 00:00:00 PST  en at a
    GB         none
    IE         none

    STORE  LANGUAGE  STATE
    a      ja        scheduled
    a      en        scheduled
    b      en        withdrawn

    No unconfirmed withdrawals.

    """
}

test "a postponement shows where the chapter may still appear" {
  record = Record {
    ..record_with([:withdrawn, :withdrawn, :unconfirmed("no reply")]),
    decision: :postpone("ja was refused"),
  }

  expect outcome(two_stores(), record, Map()) == """
    tide-42 is postponed: ja was refused.

    TERRITORY  RELEASE TIME  WHERE
    JP         none
    US         none
    GB         none          perhaps en at b
    IE         none          perhaps en at b

    STORE  LANGUAGE  STATE
    a      ja        withdrawn
    a      en        withdrawn
    b      en        withdrawal unconfirmed

    UNCONFIRMED WITHDRAWALS
    en at b may publish in GB IE at 2027-01-15T08:00:00Z
      id      first-b.en
      cutoff  2027-01-15T07:00:00Z
      reason  no reply

    """
}

test "an order that doesn't count neither sets a territory's time nor shows a delay" {
  var record = record_with([:scheduled, :scheduled, :unconfirmed("no reply")])
  record.decision = :go
  record.orders[0].terms.publish_at += 90m
  record.orders[1].terms.publish_at += 20m
  record.orders[2].terms.publish_at += each(0s, 2h)
  for edit order in record.orders { order.terms.territories = ["JP"] }
  expect outcome(two_stores(), record, Map())
    .contains("JP         2027-01-15 17:20:00 JST  ja at a (+1h10m0s), en at a, perhaps en at b\n")
}

test "a store's words can't add a line to the report" {
  reviews: Map<Listing, Text> =
    Map.of(two_stores().listings(), listing => (listing, "rejected: x\nb en scheduled"))
  text = outcome(two_stores(), Record { chapter: "tide-42", decision: :postpone("late") }, reviews)
  expect text.contains("rejected: x") and not text.contains("\nb en scheduled")
}
