// The release that the tests share. Every scene begins on 2027-03-01 at 09:00 UTC.
import server/scenarios { peer_address, read_file, write_file }

// Reviews close at 11:50, the decision is due at 11:55, and the earliest cutoff is at 12:00.
const release_json = `
  {
    "chapter": "tide-42",
    "release_at": "2027-03-01T23:00:00+09:00",
    "poll_every": "10m",
    "territories": {"US": "America/New_York", "FR": "Europe/Paris", "JP": "Asia/Tokyo"},
    "editions": [
      {"language": "ja", "required": true, "pages": ["ja/1.png", "ja/2.png"]},
      {"language": "en", "required": true, "pages": ["en/1.png", "en/2.png"]},
      {"language": "fr", "required": false, "pages": ["fr/1.png"]}
    ],
    "stores": [
      {"name": "hondana", "url": "@hondana", "upload_time": "5m", "review_delay": "15m",
       "cutoff": "2h", "licenses": {"ja": ["JP"]}},
      {"name": "inkwell", "url": "@inkwell", "upload_time": "1m", "review_delay": "25m",
       "cutoff": "1h", "licenses": {"en": ["US", "FR"], "fr": ["FR"]}},
      {"name": "panels", "url": "@panels", "upload_time": "2m", "review_delay": "5m",
       "cutoff": "30m", "licenses": {"en": ["US"]}}
    ]
  }
  `

pub const store_names: List<Text> = ["hondana", "inkwell", "panels"]

// Writes the release into the folder ch.
pub fn write_release() {
  var text: Text = release_json
  for name in store_names {
    text = text.replace("@{name}", peer_address(name))
    write_file("ch/tokens/{name}", "token-of-{name}\n")
  }

  write_file("ch/release.json", text)
  for page in ["ja/1", "ja/2", "en/1", "en/2", "fr/1"] {
    write_file("ch/{page}.png", "page {page}")
  }
}

pub fn edit_release(from: Str, to: Str) {
  text = read_file("ch/release.json") else panic("the file was written")
  expect text.contains(from)
  write_file("ch/release.json", text.replace(from, to))
}
