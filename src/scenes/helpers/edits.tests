// Changes to the sample's release.json.
import ./sample { edit_release }

pub table Mistake   | from: Str          | to: Str             | message: Str {
  no_offset         | "+09:00"           | ""                  | "release_at"
  unknown_field     | `"poll_every"`     | `"pol_every"`       | "pol_every"
  zero_poll         | `"10m"`            | `"0s"`              | "can't be zero"
  negative_cutoff   | `"2h"`             | `"-2h"`             | "must be a length of time"
  unknown_zone      | "Asia/Tokyo"       | "Asia/Kyoto"        | "must be a zone"
  bad_name          | `"name": "panels"` | `"name": "../x"`    | "must be made of letters"
  no_pages          | `["fr/1.png"]`     | "[]"                | "needs at least one page"
  no_territory      | `["JP"]`           | "[]"                | "needs at least one territory"
  none_required     | "true"             | "false"             | "no language is required"
  same_language     | `"language": "fr"` | `"language": "en"`  | "en is listed twice"
  same_store        | `"name": "panels"` | `"name": "inkwell"` | "inkwell is listed twice"
  unlicensed        | `{"ja": `          | `{"en": `           | "ja is required, but no store"
  no_license        | `{"en": ["US"]}`   | `{}`                | "panels has no license"
  no_edition        | `"fr": `           | `"de": `            | "de, which has no edition"
  unknown_territory | `["JP"]`           | `["KR"]`            | "KR, which isn't one of the territories"
}

pub table Edit    | from: Str                | to: Str {
  later_date      | "03-01T23"               | "03-02T23"
  earlier_date    | "T23:00"                 | "T22:59"
  chapter         | "tide-42"                | "tide-43"
  lost_territory  | `["US", "FR"]`           | `["US"]`
  added_territory | `["JP"]`                 | `["JP", "US"]`
  territory_order | `["US", "FR"]`           | `["FR", "US"]`
  lost_license    | `, "fr": ["FR"]`         | ""
  zone            | "Europe/Paris"           | "Europe/Berlin"
  added_page      | `"ja/2.png"`             | `"ja/2.png", "ja/1.png"`
  lost_page       | `, "en/2.png"`           | ""
  page_order      | `"en/1.png", "en/2.png"` | `"en/2.png", "en/1.png"`
  required        | "false"                  | "true"
  dropped_store   | `"name": "panels"`       | `"name": "other"`
  url             | `", "upload_time": "2m"` | `/v2", "upload_time": "2m"`
  upload_time     | `"upload_time": "2m"`    | `"upload_time": "3m"`
  review_delay    | `"25m"`                  | `"26m"`
  cutoff          | `"30m"`                  | `"31m"`
  slot            | `"cutoff": "1h"`         | `"cutoff": "1h", "slot": "1h"`
  poll_every      | `"10m"`                  | `"11m"`
  margin          | `"poll_every"`           | `"margin": "6m", "poll_every"`
}

pub fn give_slot(store: Str, slot: Str) {
  edit_release("\"name\": \"{store}\"", "\"slot\": \"{slot}\", \"name\": \"{store}\"")
}
