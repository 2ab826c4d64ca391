// Reads any CSV file that has a header and a row on each line, and says where one goes wrong.
import csv
import io

// A file that can't be read or makes no sense. The message names the file.
pub data BadInput { message: Text }

pub fn bad_file(path: Path, reason: Str) -> BadInput {
  BadInput { message: "{path.display()}: {reason}" }
}

pub fn bad_line(path: Path, line: Int, reason: Str) -> BadInput {
  BadInput { message: "{path.display()}:{line}: {reason}" }
}

pub fn unreadable(failure: io.Error) -> BadInput { BadInput { message: failure.unquoted() } }

pub fn open(path: Path) -> io.File {
  io.open(path) catch e { fail unreadable(e) }
}

// The row that has just been read. Only a file's last can lack a line ending.
pub type Row { path: read Path, reader: read csv.LineReader, pub readonly has_line_ending: Bool }

pub fn Row.line(self) -> Int { @reader.line }

pub fn Row.last_column(self) -> Str? { @reader.names.last()?.trim() }

pub fn Row.refusal(self, reason: Str) -> BadInput { bad_line(@path, @line(), reason) }

pub fn Row.decode<Record: csv.Csv + Owned>(self) -> Record {
  @reader.decode<Record>(csv.RecordOptions { trim_cells: true }) catch e {
    hint = if e.hint.is_empty() { "" } else { " ({e.hint})" }
    fail @refusal("{e.column}: {e.message}{hint}")
  }
}

// Calls `handle` with each row's line number and record.
pub fn each_record<Record: csv.Csv + Owned, E>(
  path: Path,
  handle: fn(Int, Record) fails E | BadInput,
) {
  file = open(path)
  columns = each_row(path, file, row => handle(row.line(), row.decode<Record>()))
  check_columns<Record>(path, columns)
}

// Calls `handle` with each row, as the file is read. Returns the header, for `check_columns`.
pub fn each_row<E>(path: Path, file: io.File, handle: fn(Row) fails E | BadInput) -> List<Text> {
  var reader = csv.named_line_reader(','), input = file.reader()
  loop {
    // No line is swallowed by a cell on an earlier one.
    invariant not reader.is_mid_row()

    start = input.position()
    line = (input.read_line() catch e { fail unreadable(e) }) else break
    has_line_ending = input.position() - start > line.size
    match reader.add_line(line) {
      :row => handle(Row { path, reader, has_line_ending })
      :need_input => {}
      :invalid(reason) => fail bad_line(path, reader.error_line(), "{reason.message()}")
    }

    // Ending the row after every line is what refuses a quote that's left open. CSV would otherwise
    // take the lines after it into that cell.
    if reader.end() is :invalid(reason) {
      fail bad_line(path, reader.error_line(), "{reason.message()}")
    }
  }

  reader.names
}

// Without this, a file that's empty or isn't ours would pass for one with nothing to report.
pub fn check_columns<Record: csv.Csv>(path: Path, columns: [Text]) {
  for wanted in csv.column_names<Record>() {
    if not columns.any(column => column.trim() == wanted) {
      fail bad_file(path, "there's no column named {wanted}")
    }
  }
}
