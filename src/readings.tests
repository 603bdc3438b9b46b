import system { FakeDisk }
import ./small_plan

fn disk_with_page() -> FakeDisk {
  var disk = FakeDisk.new()
  disk.write_file("ch/a.png", "abc")
  disk
}

with Fs, Disk, FileInfo, FileControl = disk_with_page(), Readings = unlogged()

test "a language with a page that can't be read is left out, and the others are kept" {
  var plan = small_plan.two_stores()
  plan.editions[0].pages = ["a.png", "c.png"]
  plan.editions[1].pages = ["a.png"]
  read_once("ch", plan.editions)
  expect current_pages().entry_list().map(entry => (entry.key, entry.value))
    == [("en", [pages.hash("abc")])]
}
