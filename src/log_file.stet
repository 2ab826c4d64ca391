// A log that was given on the command line. This reads it, and refuses one that's given twice, or
// that's replaced or cut short during the run, as it is when it's rotated.
//
// A rotation is noticed in three steps:
// 1. `look_up` notes which file the path leads to, and its size, as the run begins.
// 2. `note_ends` hashes that file's two ends, before any of its site's logs is read. The hash tells
//    a file that was added to from one that was cut back and has grown again.
// 3. `each_reading` checks both, before and after it reads the log.
//
// Holding every log open wouldn't do. There may be more of them than a program can have open, and
// one that's copied and cut back is still the same file.
import io
import xxh
import ./csv_file { BadInput, bad_file, unreadable }
import ./fleet { Reading }
import ./inputs { LogRow }

const end_bytes = 4096

pub type LogFile {
  pub readonly site: Text,
  pub readonly path: Path,
  pub readonly is_named: Bool,  // The user said which site's it is, and not only its file's name.
  at_start: io.Stat? = none,
  ends_hash: u64? = none,     // A pipe has none.
  problem: BadInput? = none,  // What `note_ends` met, which is reported in the log's turn.
}

pub fn LogFile.new(site: Str, path: Path, is_named: Bool) -> LogFile {
  LogFile { site, path, is_named }
}

// If the file can't be found, reading the log will say why.
pub fn LogFile.look_up(edit self) {
  @at_start = io.stat(@path) catch _ { none }
}

// Refuses a file that's given twice, by whatever path, since its lines would count twice. The logs
// must have been looked up.
pub fn refuse_repeats(logs: [LogFile]) {
  var paths_by_file = Map<(Int, Int), Path>()
  for log in logs {
    stat = log.at_start else continue
    if paths_by_file.put((stat.device, stat.inode), log.path) is some(earlier) {
      fail bad_file(log.path, "this log was already given, as {earlier.display()}")
    }
  }
}

pub fn LogFile.note_ends(edit self) {
  // Opening a pipe and closing it again would cut off its writer.
  if @at_start is some(stat) and stat.kind is not :file { return }

  @ends_hash = @hash_ends(csv_file.open(@path)) catch problem {
    @problem = problem
    return
  }
}

// Calls `handle` with each line's number and reading, as the log is read.
pub fn LogFile.each_reading<E>(self, handle: fn(Int, Reading) fails E | BadInput) {
  file = csv_file.open(@path)
  @check_unchanged(file)
  columns = csv_file.each_row(@path, file, row => handle(row.line(), inputs.reading_in(row)))

  // A log that was cut back while it was read may have grown again, so that no read came up short.
  @check_unchanged(file)

  // This comes last, so that a log that was emptied isn't blamed for its missing header.
  csv_file.check_columns<LogRow>(@path, columns)
}

// Fails unless `file` is the log as it was noted, though it may have been added to.
fn LogFile.check_unchanged(self, file: io.File) {
  if @problem is some(problem) { fail problem }
  if @hash_ends(file) != @ends_hash { fail @replaced() }
}

// Hashes the first and last of the bytes that the log had when it was looked up, or returns none
// for a pipe. Fails if `file` is another file, or a shorter one.
fn LogFile.hash_ends(self, file: io.File) -> u64? {
  at_start = @at_start else fail @replaced()
  now = file.stat() catch e { fail unreadable(e) }
  if not now.is_same_file(at_start) { fail @replaced() }
  if at_start.kind is not :file { return none }

  var hash = xxh.Xxh64.new(), bytes = List.filled(min(at_start.size, end_bytes), u8(0))
  for at in [0, at_start.size - bytes.size] {
    count = file.read_at(at, edit bytes) catch e { fail unreadable(e) }
    if count < bytes.size { fail @replaced() }
    hash.add(bytes)
  }

  hash.digest()
}

fn LogFile.replaced(self) -> BadInput {
  bad_file(@path, "the log was replaced or cut short during the run")
}
