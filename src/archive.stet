// The book's folder, which has a folder for each night, named by the day that closed.
import bytes
import crc
import file_trees
import io
import system
import time
import ./refusal { Refusal }
import ./reports { Report }
import ./saved_night { Night }

const saved_name = "night.saved"

pub data Damaged { night: time.Date }

// An interrupted save moved this night's last edition, and `recover` couldn't put it back.
pub data SetAside { night: time.Date }

pub fn night_folder(book: Path, day: time.Date) -> Path { "{book}/{day}" }

// On a disk that can't swap two folders, a save that stops halfway can leave its night set aside,
// as if it had never been run. This puts it back, unless it has been copied or opened to others.
pub fn recover(book: Path) {
  _ = file_trees.remove_stale_trees_in(io.Folder.open_to_edit(book))
}

// Returns the night that `day`'s night follows, or none if it's the first.
pub fn load_previous(book: Path, day: time.Date, is_first: Bool) -> Night? {
  days = io.list_names(book).filter_map(name => time.Date.read(name))
  if days.max() is some(latest) and latest > day {
    fail Refusal { message: "the book has already been carried past {day}, to {latest}" }
  }

  previous_day = days.filter(each => each < day).max() else {
    if is_first { return none }
    fail Refusal { message: "the book has no night before {day}. To start a book, use --first" }
  }

  if is_first {
    fail Refusal { message: "--first, but the book has the night of {previous_day}" }
  }

  load(book, previous_day)
}

// Returns the last edition of `day`'s night, or none if it hasn't been run.
pub fn load_if_run(book: Path, day: time.Date) -> Night? {
  if io.exists(night_folder(book, day)) { return load(book, day) }
  if is_set_aside(book, day) { fail SetAside { night: day } }
  none
}

// These are the names that file_trees gives to an unfinished save, and to the folder it replaces.
fn is_set_aside(book: Path, day: time.Date) -> Bool {
  unfinished: Path = "{book}/.partial-tree-of-{day}"
  io.exists(unfinished)
    and io.walk(unfinished, _ => true).any(entry => entry.name.ends_with("-old"))
}

fn load(book: Path, day: time.Date) -> Night {
  saved = io.read("{night_folder(book, day)}/{saved_name}")
  night = decode(saved) else fail Damaged { night: day }
  if night.dates.closed != day { fail Damaged { night: day } }
  night
}

// The saved night and its reports go into place in one step, so they can't disagree.
pub fn save(book: Path, night: Night, reports: [Report]) {
  options = system.TreeOptions {
    max_total_bytes: Size.largest(),
    // Others need to read the reports, so this leaves access to the umask. The default is 0o600.
    mode: 0o666,
    replace_target: true,
  }

  file_trees.save_tree_with(night_folder(book, night.dates.closed), options, (edit tree) => {
    tree.add_file(saved_name, add => add(encode(night)))
    for report in reports { tree.add_file(report.name, add => add(report.text)) }
  })
}

// A checksum follows the night, since a damaged price would still read as a price.
fn encode(night: Night) -> List<u8> {
  var saved = bytes.encode(night)
  saved.put_be32(crc.crc32(0, saved))
  saved
}

fn decode(saved: [u8]) -> Night? {
  checksum = try saved.be32(saved.size - 4)
  body = saved[..saved.size - 4]
  if crc.crc32(0, body) != checksum { return none }
  bytes.try_decode<Night>(body)
}
