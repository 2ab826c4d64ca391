// Scans every site's logs at once, with a task for each site and one for the pool's owner.
import io
import tasks
import server/mailbox
import ./drives { Event, Spare }
import ./fleet { Fleet }
import ./inputs { BadInput }
import ./owner { Inbox }

// A site's logs, oldest first.
pub data SiteLogs { site: Text, paths: List<Path> }

// Has the owner pass every event to `apply`. Returns the first problem of each site that has one,
// and then that site's events are incomplete.
pub fn scan_sites(sites: [SiteLogs], apply: fn(Event) -> Spare?) -> List<BadInput> {
  with Inbox = mailbox.new() {
    // The tasks mustn't be limited in number, since the owner waits to hear from all of them.
    (_, problems) = tasks.all(
      () => owner.serve(sites.size, apply),
      () => tasks.map(sites, logs => {
        problem = scan_site(logs)
        owner.finish()
        problem
      }),
    )
    problems.filter_map(problem => problem)
  }
}

fn scan_site(logs: SiteLogs) -> BadInput? {
  // A call to the owner waits for the other sites, so no reading is left until after one.
  claim before io.Reader.read_line(_) { mailbox.call never called }

  var events = List<Event>()
  problem = read_site(logs, edit events)
  for event in take events { _ = owner.report(event) }
  problem
}

// Adds the site's events to `events`, as far as its first problem.
fn read_site(logs: SiteLogs, edit events: List<Event>) -> BadInput? {
  var fleet = Fleet.new(logs.site)
  for path in logs.paths {
    inputs.each_reading(path, (line, reading) => {
      event = fleet.observe(reading) catch e { fail inputs.bad_line(path, line, e.message) }
      if event is some(found) { events.push(found) }
    }) catch BadInput(problem) {
      return problem
    }
  }

  none
}
