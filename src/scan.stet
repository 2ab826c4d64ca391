// Scans every site's logs at once, with a task for each site and one for the pool's owner.
import io
import tasks
import time
import server/mailbox
import ./csv_file { BadInput, bad_line }
import ./drives { Event, Spare }
import ./fleet { Fleet }
import ./log_file { LogFile }
import ./owner { Inbox }

pub data Findings {
  // The first of each site that has one, whose events are then incomplete.
  problems: List<BadInput>,
  // The date of each site's last line, even one that gave no event. A site with no lines has none.
  latest_dates: Map<Text, time.Date>,
}

pub fn Findings.latest_date(self) -> time.Date? { @latest_dates.values().max() }

data SiteFindings { site: Text, problem: BadInput?, latest_date: time.Date? }

// Has the owner pass every event to `apply`. Each site's logs are read in the order given.
pub fn scan_sites(logs: [LogFile], apply: fn(Event) -> Spare?) -> Findings {
  logs_by_site = logs.group_by(log => log.site)
  sites = logs_by_site.keys()
  with Inbox = mailbox.new() {
    // The tasks mustn't be limited in number, since the owner waits to hear from all of them.
    (_, by_site) = tasks.all(
      () => owner.serve(sites.size, apply),
      () => tasks.map(sites, site => {
        findings = scan_site(site, logs_by_site[site])
        owner.finish()
        findings
      }),
    )
    Findings {
      problems: by_site.filter_map(found => found.problem),
      latest_dates: Map.of_pairs(by_site.filter_map(found => (found.site, try found.latest_date))),
    }
  }
}

fn scan_site(site: Str, logs: List<LogFile>) -> SiteFindings {
  // A call to the owner waits for the other sites, so no reading is left until after one.
  claim before io.Reader.read_line(_) { mailbox.call never called }

  var events = List<Event>()
  findings = read_site(site, logs, edit events)
  for event in take events { _ = owner.report(event) }
  findings
}

// Adds the site's events to `events`, as far as its first problem.
fn read_site(site: Str, take logs: List<LogFile>, edit events: List<Event>) -> SiteFindings {
  // This reads from the logs, so it's left to the site's own task, where it holds up no other.
  for edit log in logs { log.note_ends() }

  var fleet = Fleet.new(site)
  for log in logs {
    // Logs that only share a file name, and that overlap in time, may well be two sites'.
    var must_follow = if log.is_named { none } else { copy fleet.last_date }
    log.each_reading((line, reading) => {
      if must_follow.take() is some(ended) and reading.date <= ended {
        reason = "this log doesn't begin after the earlier logs of site {site}"
        fail bad_line(log.path, line, "{reason}. Give each log as SITE=PATH, oldest first")
      }

      event = fleet.observe(reading) catch e { fail bad_line(log.path, line, e.message) }
      if event is some(found) { events.push(found) }
    }) catch BadInput(problem) {
      return SiteFindings { site, problem, latest_date: fleet.last_date }
    }
  }

  SiteFindings { site, problem: none, latest_date: fleet.last_date }
}
