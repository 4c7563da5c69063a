import ./file_record { File }

// Surveys a folder whose files each have a name, an inode and a size, in the order that they were
// last written. Follows all that has grown, and describes what happened.
fn Catalog.see(edit self, files: [(Str, Int, Size)]) -> Text {
  var listing = List<Listed>()
  for index, (name, inode, size) in files {
    listing.push(Listed { name, inode, size, modified: Moment.epoch() + 1s * index })
  }

  listing.sort_by(listed => listed.name[..])
  survey = @survey(listing, name => name.ends_with(".raw"), (_, _) => true)
  var events = survey.changed.map(file => "{file.id} {file.name} {file.presence.name}")
  for (id, listed) in survey.grown {
    events.push("{id} +{listed.size - @file(id).followed}")
    @follow_to(id, listed.size)
  }

  events.join(", ")
}

fn with_one_file() -> Catalog {
  var catalog = Catalog.new()
  expect catalog.see([("b.raw", 7, 100), ("notes.txt", 8, 5)]) == "0 b.raw present, 0 +100"
  catalog
}

test "files are followed in the order of writing, whatever their names" {
  var catalog = with_one_file()
  expect catalog.see([("b.raw", 7, 100)]) == ""
  expect catalog.see([("b.raw", 7, 120), ("10.raw", 5, 50), ("1.raw", 6, 10)])
    == "1 1.raw present, 2 10.raw present, 0 +20, 2 +50, 1 +10"
}

test "a file is followed when it's renamed, and another takes its name" {
  var catalog = with_one_file()
  expect catalog.see([("b.done", 7, 120), ("b.raw", 9, 500)])
    == "0 b.done present, 1 b.raw present, 0 +20, 1 +500"
}

test "a second name for a file isn't a second file" {
  var catalog = with_one_file()
  expect catalog.see([("b.raw", 7, 100), ("c.raw", 7, 100)]) == ""
  expect catalog.see([("c.raw", 7, 100)]) == "0 c.raw present"
}

test "a file that's begun again is overwritten" {
  var catalog = with_one_file()
  expect catalog.see([("b.raw", 7, 10)]) == "0 b.raw overwritten, 1 b.raw present, 1 +10"
  expect catalog.see([("b.raw", 7, 200)]) == "1 +190"
}

test "a new file may get the inode of one that was removed" {
  var catalog = with_one_file()
  expect catalog.see([("c.raw", 7, 10)]) == "0 b.raw left, 1 c.raw present, 1 +10"
  expect catalog.see([("c.raw", 7, 200)]) == "1 +190"
}

test "files come back when their disk is mounted again, even with new inodes" {
  var catalog = with_one_file()
  expect catalog.see([]) == "0 b.raw left"
  expect catalog.see([("b.raw", each(7, 70), 150)]) == "0 b.raw present, 0 +50"
}

test "a new file never takes another's number" {
  var catalog = Catalog.new()
  for id in [2, 1 << 56] {
    catalog.put(File { id, name: "", inode: id, followed: 0, presence: :left })
  }

  expect catalog.see([("b.raw", 7, 1)]) == "3 b.raw present, 3 +1"
}
