// Small releases for 2099, with the records that a run left on an earlier day.
import server/scenarios { write_file }
import /src/main
import ./sample { edit_release }
import ./saved_record { edit_orders, saved_order, utc, write_record }

fn unreachable_url(store: Str) -> Text { "http://127.0.0.1:1/{store}" }

// A release that went ahead on an earlier day, with the record that it left.
pub fn with_scheduled_release(story: fn()) {
  scenarios.run(main.main, autostart: false, () => {
    write_file("ch/1.png", "en")
    write_file("ch/2.png", "two")
    write_file("ch/tokens/inkwell", "t\n")
    write_file(
      "ch/release.json",
      `
        {"stores": [{"name": "inkwell", "url": "https://inkwell.example/v1",
                     "licenses": {"en": ["US", "FR"]},
                     "upload_time": "5m", "review_delay": "6h", "cutoff": "30m"}],
         "editions": [{"language": "en", "required": true, "pages": ["1.png"]}],
         "territories": {"US": "America/New_York", "FR": "Europe/Paris"},
         "release_at": "2099-03-01T23:00:00+09:00", "chapter": "tide-42"}
        `,
    )
    write_record([saved_order("inkwell", "en", ["US", "FR"], "14:00", cutoff: "13:30")])
    story()
  })
}

// Two stores with a language each, and the record that a run left on an earlier day.
pub fn with_two_orders(story: fn()) {
  scenarios.run(main.main, autostart: false, () => {
    for language in ["ja", "en"] { write_file("ch/{language}.png", language) }
    for store in ["hondana", "inkwell"] { write_file("ch/tokens/{store}", "t\n") }
    write_file(
      "ch/release.json",
      `
        {"chapter": "tide-42", "release_at": "2099-03-01T23:00:00+09:00",
         "territories": {"JP": "Asia/Tokyo", "US": "America/New_York"},
         "editions": [{"language": "ja", "required": true, "pages": ["ja.png"]},
                      {"language": "en", "required": true, "pages": ["en.png"]}],
         "stores": [
           {"name": "hondana", "url": "https://hondana.example/v1", "licenses": {"ja": ["JP"]},
            "upload_time": "10m", "review_delay": "1d", "cutoff": "2h"},
           {"name": "inkwell", "url": "https://inkwell.example/v1", "licenses": {"en": ["US"]},
            "upload_time": "5m", "review_delay": "6h", "cutoff": "30m"}]}
        `,
    )
    write_record([
      saved_order("hondana", "ja", ["JP"], "14:00", cutoff: "12:00"),
      saved_order("inkwell", "en", ["US"], "14:00", cutoff: "13:30"),
    ])
    story()
  })
}

// The release of `with_two_orders`, at addresses where nothing answers.
pub fn with_unreachable_stores(story: fn()) {
  with_two_orders(() => {
    for store in ["hondana", "inkwell"] {
      edit_release("https://{store}.example/v1", unreachable_url(store))
    }

    edit_orders(order => order.url = unreachable_url(order.terms.listing.store))
    edit_release(`"America/New_York"`, `"America/New_York", "FR": "Europe/Paris"`)
    story()
  })
}

// The report of those two orders, as far as the last of their rows. Only `with_unreachable_stores`
// has FR among its territories.
pub fn two_orders_report(has_france: Bool) -> Text {
  france = if has_france { "FR         none\n" } else { "" }
  """
    tide-42 goes ahead at 2099-03-01T14:00:00Z.

    TERRITORY  RELEASE TIME             WHERE
    JP         2099-03-01 23:00:00 JST  ja at hondana
    US         2099-03-01 09:00:00 EST  en at inkwell
    {france}
    STORE    LANGUAGE  STATE
    hondana  ja        scheduled
    inkwell  en        scheduled

    """
}

// A release at 13:40 UTC, at addresses where nothing answers. Only hondana has no slot.
pub fn with_slotted_plan(story: fn()) {
  scenarios.run(main.main, autostart: false, () => {
    for language in ["ja", "en"] { write_file("ch/{language}.png", language) }
    for store in ["hondana", "inkwell", "banca"] { write_file("ch/tokens/{store}", "t\n") }
    write_file(
      "ch/release.json",
      `
        {"chapter": "tide-42", "release_at": "2099-03-01T22:40:00+09:00",
         "territories": {"JP": "Asia/Tokyo", "US": "America/New_York", "FR": "Europe/Paris"},
         "editions": [{"language": "ja", "required": true, "pages": ["ja.png"]},
                      {"language": "en", "required": true, "pages": ["en.png"]}],
         "stores": [
           {"name": "hondana", "url": "http://127.0.0.1:1/hondana", "licenses": {"ja": ["JP"]},
            "upload_time": "10m", "review_delay": "1d", "cutoff": "2h"},
           {"name": "inkwell", "url": "http://127.0.0.1:1/inkwell",
            "licenses": {"en": ["JP", "US", "FR"]},
            "upload_time": "5m", "review_delay": "6h", "cutoff": "30m", "slot": "1h"},
           {"name": "banca", "url": "http://127.0.0.1:1/banca", "licenses": {"en": ["FR"]},
            "upload_time": "5m", "review_delay": "1h", "cutoff": "3h", "slot": "15m"}]}
        `,
    )
    story()
  })
}

// The plan of `with_slotted_plan`, and the record of a run that scheduled every store.
pub fn with_slotted_orders(story: fn()) {
  with_slotted_plan(() => {
    write_record([
      saved_order("hondana", "ja", ["JP"], "13:40", cutoff: "11:40"),
      saved_order("inkwell", "en", ["JP", "US", "FR"], "14:00", cutoff: "13:30"),
      saved_order("banca", "en", ["FR"], "13:45", cutoff: "10:45"),
    ])
    edit_orders(order => order.url = unreachable_url(order.terms.listing.store))
    story()
  })
}

// Moves release.json and the record to a day that has passed.
pub fn move_to_2020() {
  edit_release("2099", "2020")
  years = utc("2099-03-01T00:00") - utc("2020-03-01T00:00")
  edit_orders(order => {
    order.terms.publish_at -= years
    order.cutoff -= years
  })
}
