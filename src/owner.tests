import concurrency_check { Timing }
import sim
import tasks
import server/mailbox
import ./model { Model, Site, Step, StockItem }
import ./pool { Pool }
import ./samples { day, drive_at, due_in, failed_on, spare_at }

with Inbox = mailbox.new()

type Steps = List<Step> where it.size <= 12

// Returns a site's share of the steps, in order of date.
fn events_at(site: Site, steps: [Step]) -> List<Event> {
  steps.filter(step => step.site == site).map(step => step.event()).sorted_by(event => event.date)
}

test "concurrent scanners' reservations match some sequential order" (
  stock: List<StockItem>,
  steps: Steps,
) {
  spares = model.spares_of(stock)
  var pool = Pool.new(spares)
  pace = Timing { gaps: [0s, 1ms, 20ms] }
  (_, calls_by_site) = tasks.all(
    () => serve(Site.all.size, event => pool.apply(event)),
    () => tasks.map(Site.all, site => {
      calls = events_at(site, steps).map(event => concurrency_check.call(event, pace, sent => {
        report(sent) catch e { panic("the owner didn't reply: {e}") }
      }))

      finish()
      calls
    }),
  )

  calls = concurrency_check.merge(calls_by_site)
  expect calls.size == steps.size and calls.all(call => call.result is not none)
  expect concurrency_check.find_violation(
    Model.new(spares),
    calls,
    (edit plain, call) => call.result == some(plain.apply(call.request)),
  ) is none
}

test "events are applied by date and then by site, however slow a scanner is" (steps: Steps) {
  var applied = List<Event>()
  _ = tasks.all(
    () => serve(Site.all.size, event => {
      applied.push(event)
      none
    }),
    () => tasks.map(Site.all, site => {
      for event in events_at(site, steps) {
        _ = tasks.sleep(1s * Sim.below(100))
        _ = report(event)
      }

      finish()
    }),
  )

  expect applied == steps.sorted_by(step => (step.on, step.site.name)).map(step => step.event())
}

test "an owner that's canceled fails, and so do the calls that it holds" {
  event = Event { date: day(1), drive: drive_at("ams", "a"), need: due_in(5) }
  _ = tasks.all(
    () => {
      expect tasks.limit_waits(1s, () => serve(2, _ => none)) fails NoAnswer {}
    },
    () => { expect report(event) fails _ },
  )
}
