// The route that lists bookings, a page at a time.
import json { Json }
import server/http { Request, SignedIn }
import server/store { Page }
import server/verbs { Verbs }
import ./booking { Booking }
import ./flags { Outlook }
import ./state { database, State }
import ./transfer_replies { Summary, summary }
import ./usage

pub fn add_routes(edit router: http.Router<Text>) { router.read("GET /transfers", list) }

type Selection = open | overdue | flagged | history
type PageSize = Int where 1 <= it <= 200
data Wanted is http.Query { show: Selection = :open, from: Text = "", limit: PageSize = 50 }

data ListReply { transfers: List<Summary>, next: Text? }
ListReply is Json { writes_null = true }

fn list(_: SignedIn<Text>, request: Request, wanted: Wanted) -> ListReply {
  now = Clock.now()
  database.read(request, state => {
    page = page_of(state, wanted, now)
    ListReply { transfers: page.items, next: page.next }
  })
}

// The history has every booking, newest first. The other lists are in order of start.
fn page_of(state: State, wanted: Wanted, now: Moment) -> Page<Summary> {
  Wanted { show, from, limit } = wanted
  sites = state.disks.all().keys()
  outlooks = Map.of(sites, site => (site, Outlook(usage.disk_ledger(state, site, now))))
  if show is :history {
    rows = state.bookings.all().reversed()
    rows.page(from, limit, (id, booking) => entry(show, id, booking, outlooks, now))
  } else {
    rows = state.bookings.all_by(it => it.open_by_start)
    rows.page(from, limit, (id, booking) => entry(show, id, booking, outlooks, now))
  }
}

fn entry(
  show: Selection,
  id: Str,
  booking: Booking,
  outlooks: Map<Text, Outlook>,
  now: Moment,
) -> Summary? {
  // A closed booking's disk may have been removed.
  flagged = outlooks.get(booking.reserved.transfer.destination) is some(outlook)
    and booking.is_flagged(outlook)
  is_shown = match show {
    :open | :history => true
    :overdue => booking.status(now) is :overdue
    :flagged => flagged
  }

  if is_shown { summary(id, booking, flagged, now) } else { none }
}
