const file = FileId { device: 1, inode: 1 }

// Takes a look that finds the file at each of the names, and returns those that were new to it.
fn Links.new_names(edit self, edit latest: Text, names: [Str], id: FileId = file) -> List<Text> {
  var found = List<Text>()
  @begin_look()
  for at, name in names {
    if @visit(id, name, latest, is_repeat: at > 0) { found.push(name) }
    latest = name
  }

  found
}

test "a file's names are only new once" {
  var links = Links.new(), latest: Text = "a"
  expect links.new_names(edit latest, ["a", "b", "c"]) == ["b", "c"]
  for _ in 0..3 { expect links.new_names(edit latest, ["a", "b", "c"]) == [] }
}

test "a name is new again if the last look didn't find the file there" {
  var links = Links.new(), latest: Text = "a"
  _ = links.new_names(edit latest, ["a", "b"])
  expect links.new_names(edit latest, ["b"]) == []
  expect links.new_names(edit latest, ["a"]) == ["a"]
  expect links.new_names(edit latest, ["b"]) == ["b"]
}

test "one file's link is new to another" {
  var links = Links.new(), latest: Text = "a", others: Text = "c"
  _ = links.new_names(edit latest, ["a", "b"])
  expect links.new_names(edit others, ["a"], FileId { ..file, inode: 2 }) == ["a"]
}
