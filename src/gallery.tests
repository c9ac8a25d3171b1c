import system { FakeDisk }

with Fs, Disk, FileInfo, FileControl = FakeDisk.new()

test "a file that arrives during a run isn't replaced" {
  var gallery = Gallery("pictures")
  io.save("pictures/board-0001.svg", "mine")
  expect gallery.add("picture") fails NotAPicture { name: "board-0001.svg" }
  expect io.read_text("pictures/board-0001.svg") == "mine"
}
