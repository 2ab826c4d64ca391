// Logs that are rotated while the command runs.
import io
import sim
import server/scenarios { main_host, read_file, run_command, write_file }
import ../samples { day, log_header }
import ./helpers { one_spare, with_files }

// A run makes fewer file operations than this.
const last_file_operation = 70

// What can happen to ams.csv.1 and ams.csv. After each, ams.csv ends with the fresh lines.
type Rotation = renamed | copied_and_cut | written_over | added_to

fn Rotation.apply(self, fresh_lines: Str) {
  newer = read_file("ams.csv") else panic("the log was written")
  main_host()
    .run_function(
      () => {
        if self is :renamed | :copied_and_cut { io.rename("ams.csv.1", "ams.csv.2") }
        match self {
          :renamed => io.rename("ams.csv", "ams.csv.1")
          :copied_and_cut | :written_over => write_in_place("ams.csv.1", newer)
          :added_to => {}
        }

        if self is :added_to {
          io.append_lines("ams.csv", fresh_lines)
        } else {
          write_in_place("ams.csv", log_header + fresh_lines)
        }
      } catch e {
        panic("{e}")
      }
    )
}

fn write_in_place(path: Path, text: Str) {
  file = io.open_to_write(path)
  file.resize(0)
  file.add(text)
}

// Returns a day's lines, of which the first says that a drive failed.
fn lines_on(number: Int, count: Size) -> Text {
  List
    .filled_by(count, at => {
      health = if at == 0 { ",,failed" } else { "0,0,ok" }
      "{day(number)},bay-{number}-{at},4000,sata,{health}\n"
    })
    .join("")
}

test "whenever logs are rotated, the report is on what they held, or a log is named as changed"
    with scenarios {
  set_time_limit(120s)
  rotation = each(Rotation.all)
  (lines, fresh_lines) = each((1, 0), (1, 1), (1, 400), (300, 1), (300, 300), (300, 400))
  operation = each(1..=last_file_operation)
  command = "spares.csv ams=ams.csv.1 ams=ams.csv"
  with_files([], () => {
    write_file("spares.csv", one_spare)
    write_file("ams.csv.1", log_header + lines_on(1, lines))
    write_file("ams.csv", log_header + lines_on(2, lines))
    before = run_command(command)
    (run, rotated) = sim.pause_at_file_operation(
      operation,
      1m,
      () => run_command(command),
      _ => rotation.apply(lines_on(3, fresh_lines)),
    )
    after = run_command(command)
    if operation == last_file_operation { expect rotated is none }  // So none was left out.
    expect before.exit_code == 0 and after.exit_code == 0

    if rotation is :added_to {
      expect run == before or run == after
    } else if run.exit_code == 1 {
      expect run.stdout.is_empty() and run.stderr.starts_with("spare-pool: ams.csv")
    } else if run != before {
      // Such a run can't be told from one that began just after the rotation. Logs that are written
      // over are still the same files, and can only be told apart once they've been looked into.
      expect run == after and (operation == 1 or rotation is :written_over)
    }
  })
}
