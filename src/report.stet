// Words what the commands print.
import time
import unicode
import ./plan { Plan }

pub fn utc(moment: Moment) -> Text { "{time.Timestamp.of(moment)}" }

pub fn timeline(plan: Plan, now: Moment) -> Text {
  var rows: List<List<Text>> = [["STORE", "LANGUAGES", "LEAD TIME", "START BY", "WITHDRAW BY"]]
  for store in plan.stores {
    var row: List<Text> = [
      store.name,
      store.licenses.keys().join(" "),
      time.format_duration(store.lead_time()),
      utc(plan.latest_start(store)),
      utc(plan.cutoff_of(store)),
    ]
    if now > plan.latest_start(store) { row.push("late") }
    rows.push(row)
  }

  deadlines: List<List<Text>> = [
    ["Reviews close", utc(plan.reviews_close())],
    ["Decision due", utc(plan.decide_by())],
    ["Earliest cutoff", utc(plan.earliest_cutoff())],
    ["Release", utc(plan.release_at)],
  ]
  "{unicode.format_table(rows, [])}\n{unicode.format_table(deadlines, [])}"
}
