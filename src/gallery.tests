import system { FakeDisk }

with Fs, Disk, FileInfo, FileControl = FakeDisk.new()

test "a file that arrives during a run isn't replaced" {
  var gallery = Gallery("pictures")
  io.save("pictures/board-0001.svg", "mine")
  expect gallery.add("picture") fails :not_a_picture("board-0001.svg")
  expect io.read_text("pictures/board-0001.svg") == "mine"
}

test "a second run can't clear away the pictures of one that's under way" {
  var first = Gallery("pictures")
  first.add("{opening} 1")
  expect Gallery("pictures") fails :in_use
  first.add("{opening} 2")
  expect io.list_names("pictures") == ["board-0001.svg", "board-0002.svg"]
}

test "each picture's path is its whole name, in the folder" (number: u32) {
  name = picture_name(Int(number) + 1)
  io.make_folders("out/boards")
  io.save(path_in("out/boards", name), "picture")
  expect io.list_names("out/boards") == [name]
}
