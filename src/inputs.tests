import io
import system { FakeDisk }
import ./csv_file { BadInput }
import ./log_file { LogFile }
import ./samples {
  day, delivery_to, given, log_header, minimum_header, orders_header, sas, sata, spare_at,
  spares_header,
}

with Fs, Disk, FileInfo, FileControl = FakeDisk.new()

fn spares_in(text: Str) -> List<Spare> {
  io.save("spares.csv", text)
  read_spares("spares.csv")
}

fn readings_in(text: Str) -> List<Reading> {
  io.save("ams.csv", text)
  var readings = List<Reading>()
  var log = LogFile.new("ams", "ams.csv", is_named: false)
  log.look_up()
  log.note_ends()
  log.each_reading((_, reading) => readings.push(reading))
  readings
}

fn deliveries_in(text: Str) -> List<Delivery> {
  io.save("orders.csv", text)
  read_deliveries("orders.csv")
}

fn minimums_in(text: Str) -> Minimums {
  io.save("min.csv", text)
  read_minimums("min.csv")
}

table Input  | header: Str    | good_row: Str {
  spares     | spares_header  | "ams,S1,4000,sata"
  deliveries | orders_header  | "PO-1,ams,4000,sata,2,2027-01-10"
  minimums   | minimum_header | "ams,4000,sata,2"
  log        | log_header     | "2027-01-01,a,4000,sata,3,1,ok"
}

fn Input.count_rows(self, text: Str) -> Int {
  match self {
    :spares => spares_in(text).size
    :deliveries => deliveries_in(text).size
    :minimums => minimums_in(text).size
    :log => readings_in(text).size
  }
}

// Returns why a file is refused if this line follows its good row, or "none" if it isn't.
fn complaint_about(input: Input, line: Str) -> Text {
  text = "{input.header}{input.good_row}\n{line}"
  _ = input.count_rows(text) catch BadInput(bad) { return bad.message }
  "none"
}

test "columns are found by name, and spaces, CR LF and an interface's case don't matter" {
  expect spares_in(
    "\u{feff}serial, site,shelf,interface,capacity_gb\r\n S1 ,ams,3,SAS,4000\r\n\r\n"
  ) == [spare_at("ams", "S1", sas)]
}

test "a serial can't be listed twice, even at another site" {
  expect spares_in(spares_header + "ams,S1,4000,sata\nfra,S1,4000,sata\n") fails BadInput {
    message: "spares.csv:3: this serial is already on line 2",
  }
}

test "a file may have no rows, but it needs its header" {
  expect spares_in(spares_header).is_empty()
  expect spares_in("") fails BadInput { message: "spares.csv: there's no column named site" }
  expect readings_in(spares_header) fails BadInput {
    message: "ams.csv: there's no column named date",
  }
}

test "a log has readings, failures and removals" {
  readings = readings_in(
    log_header + """
      2027-01-01,a,4000,sata,3,8,ok
      2027-01-02,a,4000,sata,,,failed
      2027-01-02,a,4000,sata,3,8,removed
      """
  )
  expect readings == [
    Reading { date: day(1), drive: "a", kind: given(sata), health: :working(3, 8) },
    Reading { date: day(2), drive: "a", kind: given(sata), health: :failed },
    Reading { date: day(2), drive: "a", kind: given(sata), health: :removed },
  ]
}

test complaint_about {
  :log, "2027-01-01,a,4000,sata,3,,ok"   => "ams.csv:3: a drive that's ok needs both counts"
  :log, "2027-02-30,a,4000,sata,3,1,ok"  => "ams.csv:3: date: must be a date, such as 2026-01-02"
  :log, "2027-01-01, ,4000,sata,3,1,ok"  => "ams.csv:3: drive: can't be blank"
  :log, "2027-01-01,a,0,sata,3,1,ok"     => "ams.csv:3: capacity_gb: must be at least 1"
  :log, "2027-01-01,a,,sata,3,1,ok"      => "ams.csv:3: capacity_gb: is empty, but must be a whole number"
  :log, "2027-01-01,a,4000, ,3,1,ok"     => "ams.csv:3: interface: can't be blank"
  :log, "2027-01-01,a,-1,sata,,,failed"  => "ams.csv:3: capacity_gb: must be at least 1"
  :log, "2027-01-01,a,4000,sata,-3,1,ok" => "ams.csv:3: errors: must be at least 0"
  :log, "2027-01-01,a,4000"              => "ams.csv:3: a row has a different number of cells than the header"
  :log, `2027-01-01,"a,4000`             => "ams.csv:3: a quote isn't closed"
}

test "a log's missing or low capacity, or missing interface, gets the same words as a spare's" {
  kind = each(",sata", "0,sata", "4000,")
  expect complaint_about(:log, "2027-01-01,a,{kind},3,1,ok").replace("ams.csv", "spares.csv")
    == complaint_about(:spares, "ams,S2,{kind}")
}

test "an unknown status is refused, with the choices" {
  expect complaint_about(:log, "2027-01-01,a,4000,sata,3,1,dead")
    == "ams.csv:3: status: must be one of the allowed values (ok, failed, removed)"
}

type Column = date | drive | capacity_gb | interface | errors | reallocated | status | note
type Healths = List<Health> where it.size <= 3

fn Column.cell(self, health: Health) -> Text {
  match self {
    :date => "2027-01-01"
    :drive => "bay-12"
    :capacity_gb => "4000"
    :interface => "sata"
    :errors => if health is :working(errors, _) { "{errors}" } else { "" }
    :reallocated => if health is :working(_, reallocated) { "{reallocated}" } else { "" }
    :status => match health {
      :working(_, _) => "ok"
      :failed => "failed"
      :removed => "removed"
    }
    :note => "\"rack 2, 3.5\"\" WD\""
  }
}

test "wherever a log is cut after its header, it gives whole readings or is refused" (
  last: Column,
  healths: Healths,
  has_crlf: Bool,
) {
  columns = Column.all.filter(column => column != last) + [last]
  ending = if has_crlf { "\r\n" } else { "\n" }
  whole =
    healths.map(health => Reading { date: day(1), drive: "bay-12", kind: given(sata), health })

  // These are the sizes at which the log is sure to be whole, each with its number of readings.
  var text = columns.map(column => column.name).join(", ")
  header_size = text.size
  text.add(ending)
  var whole_at = Map.of_pairs([(header_size, 0), (text.size, 0)])
  for at, health in healths {
    text.add(columns.map(column => column.cell(health)).join(","))
    if last is :status { whole_at[text.size] = at + 1 }
    text.add(ending)
    whole_at[text.size] = at + 1
  }

  for size in header_size..=text.size {
    if whole_at.get(size) is some(count) {
      expect readings_in(text[..size]) == whole[..count]
    } else {
      expect readings_in(text[..size]) fails BadInput { .. }
    }
  }
}

test "deliveries are read like the spares, and need no last line ending" {
  expect deliveries_in(
    "arrives,note,site,order,interface,capacity_gb,count\r\n2027-01-09,,ams, PO-1 ,SAS,4000,10000"
  ) == [delivery_to("ams", "PO-1", 9, 10_000, sas)]
  expect deliveries_in(orders_header).is_empty()
  expect deliveries_in("") fails BadInput { message: "orders.csv: there's no column named order" }
}

test complaint_about {
  :deliveries, "PO-1,ams,4000,SATA,1,2027-01-10"     => "orders.csv:3: this delivery is already on line 2"
  :deliveries, "po-1,ams,4000,sata,2,2027-01-10"     => "none"
  :deliveries, "PO-1,fra,4000,sata,2,2027-01-10"     => "none"
  :deliveries, "PO-1,ams,8000,sata,2,2027-01-10"     => "none"
  :deliveries, "PO-1,ams,4000,sas,2,2027-01-10"      => "none"
  :deliveries, "PO-1,ams,4000,sata,2,2027-01-11"     => "none"
  :deliveries, "PO-2,ams,4000,sata,0,2027-01-10"     => "orders.csv:3: count: must be 1 to 10000"
  :deliveries, "PO-2,ams,4000,sata,10001,2027-01-10" => "orders.csv:3: count: must be 1 to 10000"
  :deliveries, "PO-2,ams,4000,sata,2,soon"           => "orders.csv:3: arrives: must be a date, such as 2026-01-02"
  :deliveries, ",ams,4000,sata,2,2027-01-10"         => "orders.csv:3: order: can't be blank"
}

test "minimums are read like the spares, and need no last line ending" {
  minimums = minimums_in("interface,note,site,capacity_gb,count\r\nSAS,, ams ,4000,10000")
  expect minimums.size == 1 and minimums.get(Item { site: "ams", kind: sas }) == 10_000
  expect minimums_in(minimum_header).is_empty()
  expect minimums_in("") fails BadInput { message: "min.csv: there's no column named site" }
}

test complaint_about {
  :minimums, "ams,4000,SATA,1"     => "min.csv:3: this site and kind already have a minimum on line 2"
  :minimums, "AMS,4000,sata,2"     => "none"
  :minimums, "ams,8000,sata,2"     => "none"
  :minimums, "ams,4000,sas,2"      => "none"
  :minimums, "fra,4000,sata,0"     => "min.csv:3: count: must be 1 to 10000"
  :minimums, "fra,4000,sata,10001" => "min.csv:3: count: must be 1 to 10000"
}

table Note    | cell: Str        | is_whole: Bool {
  blank       | ""               | true
  plain       | "checked"        | true
  empty       | "\"\""           | true
  with_comma  | "\"new, boxed\"" | true
  with_quote  | "\"3.5\"\" WD\"" | true
  ditto       | "\""             | false
  opened      | "\"see below"    | false
  left_open   | "\"3.5\"\""      | false
  only_closed | "see above\""    | false
}

fn Input.row(self, number: Int) -> Text {
  match self {
    :spares => "ams,S{number},4000,sata"
    :deliveries => "PO-{number},ams,4000,sata,1,2027-01-10"
    :minimums => "site{number},4000,sata,1"
    :log => "2027-01-01,bay-{number},4000,sata,,,failed"
  }
}

test "in any file, each line is a row, or the first with an unpaired quote is refused" (
  input: Input,
  heading: Note,
  notes: List<Note>,
  is_note_first: Bool,
  has_crlf: Bool,
) {
  all_notes = [heading] + notes
  var text = ""
  for at, note in all_notes {
    cells: Text = if at == 0 { input.header.trim() } else { input.row(at) }
    text.add(if is_note_first { "{note.cell},{cells}" } else { "{cells},{note.cell}" })
    text.add(if has_crlf { "\r\n" } else { "\n" })
  }

  first_unpaired = all_notes.find_where(note => not note.is_whole)
  rows = input.count_rows(text) catch BadInput(bad) {
    expect first_unpaired is some(at) and bad.message.contains(".csv:{at + 1}: ")
    return
  }

  expect first_unpaired is none and rows == notes.size
}
