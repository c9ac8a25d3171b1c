// The folder of pictures that a run leaves.
import io

fn picture_name(number: Int) -> Text { "board-{number.zero_pad(4)}.svg" }

fn path_in(folder: Path, name: Str) -> Path { "{folder}/{name}" }

// Whether a run could have given a picture exactly this name.
fn is_picture_name(name: Str) -> Bool {
  number = name.trim_prefix("board-").trim_suffix(".svg").to_int() else return false
  number >= 1 and name == picture_name(number)
}

// Every picture begins with this. If that changes, the earlier ones still have to be recognized.
const opening = """
  <svg xmlns="http://www.w3.org/2000/svg" viewBox="0 0 1100 740" width="1100" height="740">
  <title>Board
  """

// Whether a run could have left this. A power cut can leave a picture empty.
fn holds_picture(path: Path) -> Bool {
  stat = io.stat_no_follow(path) else return false
  if stat.kind is not :file { return false }
  stat.size == 0 or io.open(path).read_exact(0, opening.size) == opening.bytes
}

pub type BadFolder = in_use | not_a_picture(name: Text)

pub BadFolder is Shown {
  fn text(self) -> Text {
    match self {
      :in_use => "another run is using the folder; wait for it, or choose another --out"
      :not_a_picture(name) =>
        "{name} in the folder isn't one of warpcheck's pictures; move it, or choose another --out"
    }
  }
}

// `pictures` has the contents of each file that this run has saved, from board 1 on.
pub type Gallery {
  pub readonly folder: Path,
  pub readonly size: Int = 0,
  pub readonly pictures: ProofOnly<List<Text>> = proof_only([]),
  lock: io.Lock,  // Keeps other runs out of the folder, for as long as the gallery lasts.
}
  claim @size == @pictures.size

// How many times `text` is in the pictures, over all of them.
pub spec fn Gallery.count(self, text: Str) -> Int {
  @pictures.sum(picture => picture.bytes.count_occurrences(text))
}

// Makes the folder, or clears it of an earlier run's pictures, whose marks this run's summary
// wouldn't count. If anything else has a picture's name, it fails before it removes any. It
// also fails if no picture could be saved there.
pub fn Gallery.new(folder: Path) -> Gallery {
  claim if succeeds { result.folder == folder and result.pictures.is_empty() }

  // It removes every picture that it finds, and nothing else.
  claim if succeeds {
    any io.list_names(listed) returned names {
      listed == folder and every name in names {
        if is_picture_name(name) { io.remove(path_in(folder, name)) returned _ }
      }
    }
  }

  claim never uses files except [files.read, io.make_folders, io.lock, io.remove, try_saving]
  claim before io.remove(removed, _) {
    any is_picture_name(name) returned true { removed == path_in(folder, name) }
  }

  claim before io.remove(removed, _) { holds_picture(removed) returned true }

  io.make_folders(folder)
  lock = io.lock("{folder}/", 0s) catch io.Error { reason: :busy, .. } { fail BadFolder.in_use }
  found = io.list_names(folder)
  for name in found {
    if is_picture_name(name) and not holds_picture(path_in(folder, name)) {
      fail BadFolder.not_a_picture(name)
    }
  }

  for at, name in found {
    invariant every earlier in found[..at] {
      if is_picture_name(earlier) { io.remove(path_in(folder, earlier)) returned _ }
    }

    if is_picture_name(name) { io.remove(path_in(folder, name), durable: false) }
  }

  try_saving(path_in(folder, picture_name(1)))
  Gallery { folder, lock }
}

type Abandoned {}

// Begins a save and abandons it, so this fails as a real one would, but leaves nothing behind.
fn try_saving(path: Path) {
  claim never uses files except [io.save_with]
  claim io.save_with never returned _

  io.save_with(path, durable: false, _ => fail Abandoned {}) catch Abandoned(_) {}
}

// Whether this is where a picture would go, in this run or a longer one.
pub fn Gallery.reserves(self, path: Path) -> Bool {
  name = path.name()?.bytes.utf8() else return false
  is_picture_name(name) and io.is_within(path, path_in(@folder, name))
}

// Saves the next board's picture. It can be made again, so it needn't survive a power cut.
pub fn Gallery.add(edit self, svg: Str) {
  claim @folder == old @folder
  claim if succeeds { @pictures == old @pictures + [svg] and io.save returned _ }
  claim never uses files except [files.read, io.save]
  claim before io.save(path, contents, _) {
    path == path_in(old @folder, picture_name(old @size + 1)) and contents == svg.bytes
  }

  claim before io.save(path, _, _) { last io.exists(path) returned false }

  // The name can still be taken, by a new file, or by Board-0001.svg on a disk that ignores case.
  name = picture_name(@size + 1)
  if io.exists(path_in(@folder, name)) { fail BadFolder.not_a_picture(name) }
  io.save(path_in(@folder, name), svg, durable: false)
  @size += 1
  @pictures = proof_only(@pictures + [svg])
}

// No picture is saved over another one of the same run.
pub proof fn names_differ(one: Int, other: Int) {
  require 1 <= one < other

  claim picture_name(one) != picture_name(other)
}

test "only a run's own names are taken for pictures" {
  expect is_picture_name(each("board-0001.svg", "board-12345.svg"))
  expect not is_picture_name(
    each(
      "board-1.svg",
      "board-0000.svg",
      "board-+001.svg",
      "board-0001",
      "0001.svg",
      "board-0001.svg.bak",
      "board-best.svg",
    )
  )
}
