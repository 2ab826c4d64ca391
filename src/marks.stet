// Notices a log that's replaced or cut short during the run, as it is when it's rotated.
//
// Holding every log open wouldn't do. There may be more of them than a program can have open, and
// one that's copied and cut back is still the same file.
import io
import xxh
import ./csv_file { BadInput }

const end_bytes = 4096

// What a log was when the run began. A hash of its two ends tells a file that was added to from one
// that was cut back and has grown again. If it couldn't be read, that's reported in its turn.
pub type Mark = file(io.Stat, ends: u64) | stream(io.Stat) | unreadable(BadInput)

// `at_start` is none if the log wasn't found when the run began.
pub fn Mark.new(path: Path, at_start: io.Stat?) -> Mark {
  // Opening a pipe and closing it again would cut off its writer.
  if at_start is some(stat) and stat.kind is not :file { return :stream(stat) }

  {
    file = io.open(path)
    stat = at_start else return :unreadable(replaced(path))
    :file(stat, hash_ends(file, stat) else return :unreadable(replaced(path)))
  } catch e {
    :unreadable(csv_file.unreadable(e))
  }
}

// Fails unless `file` is the log that was marked, though it may have been added to.
pub fn Mark.check(self, path: Path, file: io.File) {
  is_same = match self {
    :file(stat, ends) => hash_ends(file, stat) == ends
    :stream(stat) => file.stat().is_same_file(stat)
    :unreadable(problem) => fail problem
  } catch io.Error(e) {
    fail csv_file.unreadable(e)
  }

  if not is_same { fail replaced(path) }
}

// Hashes the first and last of the bytes that the file had at the start. Returns none if it's
// another file, or a shorter one.
fn hash_ends(file: io.File, at_start: io.Stat) -> u64? {
  if not file.stat().is_same_file(at_start) { return none }

  var hash = xxh.Xxh64.new(), bytes = List.filled(min(at_start.size, end_bytes), u8(0))
  for at in [0, at_start.size - bytes.size] {
    if file.read_at(at, edit bytes) < bytes.size { return none }
    hash.add(bytes)
  }

  hash.digest()
}

fn replaced(path: Path) -> BadInput {
  csv_file.bad_file(path, "the log was replaced or cut short during the run")
}
