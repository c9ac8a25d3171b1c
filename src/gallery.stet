// The folder of pictures that a run leaves.
import io

fn picture_name(number: Int) -> Text { "board-{number.zero_pad(4)}.svg" }

// Whether a run could have given a picture exactly this name.
fn is_picture_name(name: Str) -> Bool {
  number = name.trim_prefix("board-").trim_suffix(".svg").to_int() else return false
  number >= 1 and name == picture_name(number)
}

// Makes the folder, or clears it of an earlier run's pictures, whose marks this run's summary
// wouldn't count.
pub fn prepare(folder: Path) {
  io.make_folders(folder)
  for name in io.list_names(folder) {
    if is_picture_name(name) { io.remove("{folder}/{name}", durable: false) }
  }
}

// The pictures can be made again, so they needn't survive a power cut.
pub fn save(folder: Path, number: Int, svg: Str) {
  io.save("{folder}/{picture_name(number)}", svg, durable: false)
}

test "only a run's own names are taken for pictures" {
  expect is_picture_name(each("board-0001.svg", "board-12345.svg"))
  expect not is_picture_name(
    each(
      "board-1.svg",
      "board-0000.svg",
      "board-+001.svg",
      "board-0001",
      "0001.svg",
      "board-0001.svg.bak",
      "board-best.svg",
    )
  )
}
