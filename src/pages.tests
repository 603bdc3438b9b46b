import system { FakeDisk }

fn disk_with_pages() -> FakeDisk {
  var disk = FakeDisk.new()
  disk.files["ch/a.png"] = copy "abc".bytes
  disk.files["ch/b.png"] = copy "def".bytes
  disk.files["secret"] = []
  disk
}

with Fs, Disk, FileInfo, FileControl = disk_with_pages()

const hash_of_abc = "ba7816bf8f01cfea414140de5dae2223b00361a396177a9cb410ff61f20015ad"

test "a page list has each page's hash, in the plan's order" {
  edition = Edition { language: "en", required: true, pages: ["b.png", "a.png", "a.png"] }
  expect page_list("ch", edition) == [hash("def"), hash_of_abc, hash_of_abc]
}

test "a page list is whole or there's none" {
  file = each("c.png", "../secret")
  edition = Edition { language: "en", required: true, pages: ["a.png", file] }
  expect page_list("ch", edition) fails Unreadable { .. }
}

test "a page that has changed isn't read under its old hash" {
  expect read_unchanged("ch", "a.png", hash_of_abc) == "abc".bytes
  expect read_unchanged("ch", "b.png", hash_of_abc) fails Unreadable { .. }
}
