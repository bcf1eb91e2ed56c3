// The routes for a spacecraft's contacts.
import error
import json { Json }
import time { Timestamp }
import server/http { Created, Reply, Request, Response, SignedIn }
import server/verbs { Verbs }
import ./access
import ./agendas { Slot }
import ./contact { Contact, Status }
import ./handover { OverlapSeconds }
import ./network { day, Name }
import ./paging { PageQuery }
import ./pairing { SendingSeconds, Wanted }
import ./periods { Period }
import ./state { database }
import ./times { second_of, Time, timestamp_of }

pub fn add_routes(edit router: http.Router<Text>) {
  router.write("POST /spacecraft/:spacecraft/contacts", book_contact)
  router.read("GET /spacecraft/:spacecraft/contacts/:id", show_contact)
  router.read("GET /spacecraft/:spacecraft/contacts", list_contacts)
  router.write("POST /spacecraft/:spacecraft/contacts/:id/release", release_contact)
  router.write("POST /spacecraft/:spacecraft/contacts/:id/shorten", shorten_contact)
}

// These bound the work of one change, which other writers wait for.
const max_search_days = 31
const max_unfinished_contacts = 10_000

data SlotView { station: Text, dish: Text, start: Timestamp, end: Timestamp }

data ContactView is Json {
  id: Text,
  spacecraft: Text,
  status: Status,
  revision: Int,
  earliest_start: Timestamp,
  latest_start: Timestamp,
  round_trip_seconds: Int,
  overlap_seconds: Int,
  sending: SlotView,
  listening: List<SlotView>,
}

fn slot_view(slot: Slot) -> SlotView {
  (start, end) = (timestamp_of(slot.period.start), timestamp_of(slot.period.end))
  SlotView { station: slot.dish.station, dish: slot.dish.name, start, end }
}

fn contact_view(spacecraft: Str, id: Str, contact: Contact) -> ContactView {
  ContactView {
    id,
    spacecraft,
    status: contact.status,
    revision: contact.revision,
    earliest_start: timestamp_of(contact.starts.start),
    latest_start: timestamp_of(contact.starts.end - 1),
    round_trip_seconds: contact.pair.round_trip_seconds,
    overlap_seconds: contact.pair.overlap_seconds,
    sending: slot_view(contact.pair.sending),
    listening: contact.pair.listening.map(leg => slot_view(leg)),
  }
}

// With no `latest_start`, sending has to begin at exactly `earliest_start`.
data ContactRequest is Json {
  earliest_start: Time,
  latest_start: Time?,
  sending_seconds: SendingSeconds,
  overlap_seconds: OverlapSeconds = 60,
}

fn ContactRequest.wanted(self) -> Wanted {
  (first, last) = (second_of(@earliest_start), second_of(@latest_start else @earliest_start))
  error.check(
    0 <= last - first <= max_search_days * day,
    "latest_start has to be from 0 to {max_search_days} days after earliest_start.",
  )

  starts = Period { start: first, end: last + 1 }
  Wanted { starts, sending_seconds: @sending_seconds, overlap_seconds: @overlap_seconds }
}

// The search is part of the change, so nobody can take the time between finding and booking it.
fn book_contact(
  caller: SignedIn<Text>,
  request: Request,
  spacecraft: Name,
  body: ContactRequest,
) -> Response {
  wanted = body.wanted()
  database.write(request, caller, (state, tx) => {
    access.check_is_planner(state, tx.user_id, tx.role, spacecraft)
    now = tx.now.seconds()
    if state.count_unfinished(spacecraft, now) >= max_unfinished_contacts {
      fail error.conflict(
        "A spacecraft can have at most {max_unfinished_contacts} unfinished contacts.",
        code: "too_many_contacts",
      )
    }

    id = tx.new_id()
    contact = state.book(spacecraft, id, wanted, now)
    Created(contact_view(spacecraft, id, contact)).respond()
  })
}

fn show_contact(
  caller: SignedIn<Text>,
  request: Request,
  spacecraft: Name,
  id: Str,
) -> ContactView {
  database.read(request, state => {
    access.check_sees_spacecraft(state, caller.id, caller.role, spacecraft)
    contact_view(spacecraft, id, error.found(state.contacts.get((spacecraft, id))))
  })
}

data ContactPage { contacts: List<ContactView>, next: Text? }
ContactPage is Json { writes_null = true }

// The most recently booked comes first.
fn list_contacts(
  caller: SignedIn<Text>,
  request: Request,
  spacecraft: Name,
  query: PageQuery,
) -> ContactPage {
  database.read(request, state => {
    access.check_sees_spacecraft(state, caller.id, caller.role, spacecraft)
    rows = state.contacts.all().under(spacecraft).reversed()
    page = rows.page(query.cursor, query.limit, ((_, id), contact) => {
      contact_view(spacecraft, id, contact)
    })

    ContactPage { contacts: page.items, next: page.next }
  })
}

fn release_contact(
  caller: SignedIn<Text>,
  request: Request,
  spacecraft: Name,
  id: Str,
) -> Response {
  database.write(request, caller, (state, tx) => {
    access.check_sees_spacecraft(state, tx.user_id, tx.role, spacecraft)
    contact = error.found(state.contacts.get((spacecraft, id)))
    now = tx.now.seconds()
    if contact.status is :confirmed and contact.end() <= now {
      fail error.conflict("That contact is over.", code: "finished")
    }

    http.json_of(200, contact_view(spacecraft, id, state.release(spacecraft, id, now)))
  })
}

data ShorteningRequest is Json { sending_seconds: SendingSeconds }

fn shorten_contact(
  caller: SignedIn<Text>,
  request: Request,
  spacecraft: Name,
  id: Str,
  body: ShorteningRequest,
) -> Response {
  database.write(request, caller, (state, tx) => {
    access.check_is_planner(state, tx.user_id, tx.role, spacecraft)
    if not state.contacts.has((spacecraft, id)) { fail error.not_found() }

    contact = state.shorten(spacecraft, id, body.sending_seconds, tx.now.seconds())
    http.json_of(200, contact_view(spacecraft, id, contact))
  })
}
