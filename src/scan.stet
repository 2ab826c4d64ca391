// Scans every site's logs at once, with a task for each site and one for the pool's owner.
import io
import tasks
import time
import server/mailbox
import ./csv_file { BadInput, bad_line }
import ./drives { Event, Spare }
import ./fleet { Fleet }
import ./inputs
import ./marks { Mark }
import ./owner { Inbox }

// A log is named if the user said which site's it is. Otherwise only its file's name says so.
pub data SiteLog { path: Path, is_named: Bool, at_start: io.Stat? }

// Notes which file the path leads to now. If that can't be told, reading the log will say why.
pub fn SiteLog.new(path: Path, is_named: Bool) -> SiteLog {
  SiteLog { path, is_named, at_start: io.stat(path) catch _ { none } }
}

// A site's logs, oldest first.
pub data SiteLogs { site: Text, logs: List<SiteLog> }

pub data Findings {
  // The first of each site that has one, whose events are then incomplete.
  problems: List<BadInput>,
  // The date of each site's last line, even one that gave no event. A site with no lines has none.
  latest_dates: Map<Text, time.Date>,
}

pub fn Findings.latest_date(self) -> time.Date? { @latest_dates.values().max() }

data SiteFindings { site: Text, problem: BadInput?, latest_date: time.Date? }

// Has the owner pass every event to `apply`.
pub fn scan_sites(sites: [SiteLogs], apply: fn(Event) -> Spare?) -> Findings {
  with Inbox = mailbox.new() {
    // The tasks mustn't be limited in number, since the owner waits to hear from all of them.
    (_, by_site) = tasks.all(
      () => owner.serve(sites.size, apply),
      () => tasks.map(sites, site => {
        findings = scan_site(site)
        owner.finish()
        findings
      }),
    )
    Findings {
      problems: by_site.filter_map(found => found.problem),
      latest_dates: Map.of_pairs(by_site.filter_map(found => (found.site, try found.latest_date))),
    }
  }
}

fn scan_site(site: SiteLogs) -> SiteFindings {
  // A call to the owner waits for the other sites, so no reading is left until after one.
  claim before io.Reader.read_line(_) { mailbox.call never called }

  var events = List<Event>()
  findings = read_site(site, edit events)
  for event in take events { _ = owner.report(event) }
  findings
}

// Adds the site's events to `events`, as far as its first problem.
fn read_site(given: SiteLogs, edit events: List<Event>) -> SiteFindings {
  SiteLogs { site, logs } = given

  // Marking a log reads from it, so it's left to the site's own task, where it holds up no other.
  log_marks = logs.map(log => Mark.new(log.path, log.at_start))
  var fleet = Fleet.new(site)
  for at, log in logs {
    SiteLog { path, is_named, .. } = log

    // Logs that only share a file name, and that overlap in time, may well be two sites'.
    var must_follow = if is_named { none } else { copy fleet.last_date }
    inputs.each_reading(path, log_marks[at], (line, reading) => {
      if must_follow.take() is some(ended) and reading.date <= ended {
        reason = "this log doesn't begin after the earlier logs of site {site}"
        fail bad_line(path, line, "{reason}. Give each log as SITE=PATH, oldest first")
      }

      event = fleet.observe(reading) catch e { fail bad_line(path, line, e.message) }
      if event is some(found) { events.push(found) }
    }) catch BadInput(problem) {
      return SiteFindings { site, problem, latest_date: fleet.last_date }
    }
  }

  SiteFindings { site, problem: none, latest_date: fleet.last_date }
}
