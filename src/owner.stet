// The one task that changes the pool, and the calls that the scanners make to it.
import server/mailbox { Ticket }
import ./drives { Event, Spare }

pub type Request = report(Event) | finish

// The reply to an event is the spare that its drive then holds.
pub shared port Inbox = mailbox.Mailbox<Request, Spare?>

type Waiting { ticket: Ticket, event: Event }

// Sends an event to the owner, and waits until it has been applied.
pub fn report(event: Event) -> Spare? { mailbox.call(Inbox, :report(event)) }

// Each scanner has to call this once it has no more events, or the owner waits for it forever.
pub fn finish() { _ = mailbox.call(Inbox, :finish) }

// Passes the scanners' events to `apply`, one at a time, until all of them have finished.
//
// Taking events as they arrive would give scarce spares to the site with the fastest disk. So the
// owner waits until every unfinished scanner has an event waiting, and then takes the earliest.
// Since each log is in order of date, no event that's still to come can be earlier.
pub fn serve(scanners: Size, apply: fn(Event) -> Spare?) {
  var unfinished = scanners, waiting = Heap<Waiting>()
  while unfinished > 0 {
    if waiting.size == unfinished {
      earliest = waiting.pop(is_earlier) else panic("a scanner is waiting")
      Inbox.reply(earliest.ticket, apply(earliest.event))
      continue
    }

    (ticket, request) = mailbox.receive(Inbox) else {
      Inbox.close()
      fail NoAnswer {}
    }

    match request {
      :report(event) => waiting.push(Waiting { ticket, event }, is_earlier)
      :finish => {
        unfinished -= 1
        Inbox.reply(ticket, none)
      }
    }
  }
}

fn is_earlier(a: Waiting, b: Waiting) -> Bool {
  (a.event.date, a.event.drive.site[..]) < (b.event.date, b.event.drive.site[..])
}
