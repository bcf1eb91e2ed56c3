// The route for a station's schedule.
import error
import json { Json }
import time { Timestamp }
import server/http { Request, SignedIn }
import server/verbs { Verbs }
import ./access
import ./agendas { Activity }
import ./network { Name }
import ./paging { default_page_size, PageSize }
import ./pairing { max_sending_seconds }
import ./state { database }
import ./times { second_of, Time, timestamp_of }

pub fn add_routes(edit router: http.Router<Text>) {
  router.read("GET /stations/:station/schedule", show_schedule)
}

// With no `from`, the schedule starts now.
data ScheduleQuery is http.Query {
  from: Time?,
  until: Time?,
  cursor: Text = "",
  limit: PageSize = default_page_size,
}

data BookingView {
  dish: Text,
  activity: Activity,
  start: Timestamp,
  end: Timestamp,
  spacecraft: Text,
  contact: Text,
}

data SchedulePage { station: Text, bookings: List<BookingView>, next: Text? }
SchedulePage is Json { writes_null = true }

// Lists the bookings that share a second with the range, in order of their starts.
fn show_schedule(
  caller: SignedIn<Text>,
  request: Request,
  station: Name,
  query: ScheduleQuery,
) -> SchedulePage {
  from = if query.from is some(given) { second_of(given) } else { Clock.now().seconds() }
  until = if query.until is some(given) { second_of(given) } else { Int.max_value() }
  error.check(from < until, "until has to be after from, which is now if it's left out.")

  database.read(request, state => {
    access.check_sees_network(state, caller.id, caller.role)
    if not state.has_station(station) { fail error.not_found() }

    rows = state.bookings
      .all_by(it => it.station_by_start)
      .from((station, from - max_sending_seconds))
      .before((station, until))
    page = rows.page(query.cursor, query.limit, ((dish, _), booking) => {
      if booking.period.end <= from { return none }
      BookingView {
        dish: dish.name,
        activity: booking.activity,
        start: timestamp_of(booking.period.start),
        end: timestamp_of(booking.period.end),
        spacecraft: booking.spacecraft,
        contact: booking.contact_id,
      }
    })

    SchedulePage { station, bookings: page.items, next: page.next }
  })
}
