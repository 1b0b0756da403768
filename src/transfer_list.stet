// The route that lists bookings, a page at a time.
import json { Json }
import server/http { Request, SignedIn }
import server/store { Page }
import server/verbs { Verbs }
import ./affected { are_current, lacks_room }
import ./booking { Booking }
import ./flags { Outlook }
import ./state { database, State }
import ./transfer_replies { Summary, summary }

pub fn add_routes(edit router: http.Router<Text>) { router.read("GET /transfers", list) }

type Selection = open | overdue | flagged | history
type PageSize = Int where 1 <= it <= 200
data Wanted is http.Query { show: Selection = :open, from: Text = "", limit: PageSize = 50 }

data ListReply { transfers: List<Summary>, next: Text? }
ListReply is Json { writes_null = true }

fn list(_: SignedIn<Text>, request: Request, wanted: Wanted) -> ListReply {
  now = Clock.now()
  database.read(request, state => {
    page = page_of(state, wanted, now)
    ListReply { transfers: page.items, next: page.next }
  })
}

fn page_of(state: State, wanted: Wanted, now: Moment) -> Page<Summary> {
  claim every shown in result.items {
    state.bookings.row(shown.id) is some(booking)
      and shown.flagged == lacks_room(state, booking, now)
  }

  outlooks = affected.outlooks_by_site(state, now)
  rows = rows_of(state, wanted, outlooks, now)
  items = rows.items.map(((id, booking)) => summary(state, id, booking, outlooks, now))
  Page { items, next: rows.next }
}

// The history has every booking, newest first. The other lists are in order of start.
fn rows_of(
  state: State,
  wanted: Wanted,
  outlooks: Map<Text, Outlook>,
  now: Moment,
) -> Page<(Text, Booking)> {
  claim every (id, booking) in result.items { identical(state.bookings.row(id), some(booking)) }

  Wanted { show, from, limit } = wanted
  if show is :history {
    return state.bookings.all().reversed().page(from, limit, (id, booking) => some((id, booking)))
  }

  state.bookings.all_by(it => it.open_by_start).page(from, limit, (id, booking) => {
    if is_listed(state, show, booking, outlooks, now) { some((id, booking)) } else { none }
  })
}

fn is_listed(
  state: State,
  show: Selection,
  booking: Booking,
  outlooks: Map<Text, Outlook>,
  now: Moment,
) -> Bool {
  claim if are_current(outlooks, state, now) and show is :flagged {
    result == lacks_room(state, booking, now)
  }

  match show {
    :open | :history => true
    :overdue => booking.status(now) is :overdue
    :flagged => affected.is_flagged(state, booking, outlooks, now)
  }
}
