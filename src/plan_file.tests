import system { FakeDisk, FakeEnv }

const release_json = `
  {"chapter": "tide-42", "release_at": "2027-03-01T14:00:00Z",
   "territories": {"US": "America/New_York"},
   "editions": [{"language": "en", "required": true, "pages": ["1.png"]}],
   "stores": [{"name": "a", "url": "https://a.example/v1", "licenses": {"en": ["US"]},
               "upload_time": "1m", "review_delay": "1m", "cutoff": "2h"}]}
  `

fn disk_with_plan() -> FakeDisk {
  var disk = FakeDisk.new()
  disk.write_file("ch/release.json", release_json)
  disk
}

with Fs, Disk, FileInfo, FileControl = disk_with_plan(),
  Env = FakeEnv { arguments: ["run", "ch"], trusts_arguments: true }

fn write_plan(text: Str) { Fs.write_file("ch/release.json", text) }

test "once a check has seen a change, none passes, even if the file is put back" {
  plan = load()
  expect is_same_plan_and_folder(plan)

  write_plan(each(release_json.replace("03-01", "03-02"), `{"chapter":`))
  expect not is_same_plan_and_folder(plan)

  write_plan(release_json)
  expect load() == plan and not is_same_plan_and_folder(plan)
}

test "a change that one task sees stops another's wait, and fails its next check" {
  plan = load()
  started = Clock.now()
  results = until_changed(() => {
    tasks.map_index(2, index => {
      if index == 0 {
        _ = tasks.sleep(1h)
        return is_same_plan_and_folder(plan)
      }

      _ = tasks.sleep(1s)
      write_plan(release_json.replace("03-01", "03-02"))
      is_same = is_same_plan_and_folder(plan)
      write_plan(release_json)
      is_same
    })
  })

  expect results == [false, false] and Clock.now() - started < 1m
}

test "the same value in other words isn't a change" {
  plan = load()
  (from, to) = each(
    (`"2h"`, `"120m"`),
    ("14:00:00Z", "23:00:00+09:00"),
    (`"chapter"`, `"margin": "5m", "poll_every": "30s", "chapter"`),
  )
  expect release_json.contains(from)
  write_plan(release_json.replace(from, to))
  expect is_same_plan_and_folder(plan)
}
