# Deep Space Antenna Time

An HTTP service that books antenna time for distant spacecraft. The network's scheduler supplies when each dish can see each spacecraft, the signal's round trips and the dishes' turning times. A mission's planner asks for a contact, and gets the earliest sending period whose reply can be heard, together with the listening for it, which may be on other continents and handed from dish to dish. The wait in between stays free for others.

## Running it

    stet build
    SCHEDULER_NAME=scheduler SCHEDULER_PASSWORD='a long password' tmp/main

It listens on 127.0.0.1:8080, or on `HOST` and `PORT`, and keeps its data in data/, or in `DATA`. The first start with a `SCHEDULER_NAME` makes that account. In another shell:

```sh
api=http://127.0.0.1:8080
token() { curl -s $api/$1 --json "$2" | sed 's/.*"token":"\([^"]*\)".*/\1/'; }
scheduler=$(token login '{"name":"scheduler","password":"a long password"}')
ann=$(token join '{"name":"ann","password":"another password"}')
put() { curl -s -X PUT -H "Authorization: Bearer $scheduler" $api/$1 --json "$2"; }

put spacecraft/new-horizons
put spacecraft/new-horizons/planners/ann
put spacecraft/new-horizons/round-trips \
  '{"round_trips":[{"start":"2035-01-01T00:00:00Z","end":"2035-01-02T00:00:00Z","seconds":54000}]}'
for pass in madrid,00,09 goldstone,08,17 canberra,16,23; do
  IFS=, read station rise set <<< $pass
  put stations/$station/dishes/main '{"turning_seconds":600}'
  put spacecraft/new-horizons/visibility/$station/main \
    '{"periods":[{"start":"2035-01-01T'$rise':00:00Z","end":"2035-01-01T'$set':00:00Z"}]}'
done

curl -s -H "Authorization: Bearer $ann" $api/spacecraft/new-horizons/contacts --json \
  '{"earliest_start":"2035-01-01T00:00:00Z","latest_start":"2035-01-01T06:00:00Z","sending_seconds":10800,"overlap_seconds":300}'
curl -s -H "Authorization: Bearer $ann" $api/stations/canberra/schedule
```

Madrid sends from 00:00 to 03:00. Goldstone listens from 15:00 to 17:00, and Canberra from 16:55 to 18:00.

Released contacts and accounts are kept for ever, with no quota, and anyone who can reach the service can sign up. So run it inside the network's own walls.

## If the scheduler's password has leaked

1. **Change it.** Log in, and send `POST /password` with `{old_password, new_password}`. That ends the old password and every earlier token. Restarting with another `SCHEDULER_PASSWORD` does nothing, since it's only used to make the account.
2. **If you can't, shut the account out.** A thief may have changed the password first, or be using up its tries. Stop the server, and start it with a new scheduler, under a name that nobody has:

       SHUT_OUT=scheduler SCHEDULER_NAME=relief SCHEDULER_PASSWORD='a relief password' tmp/main

   The old account's tokens then get 401, and its login gets 403 `shut_out`. That's for good, so later starts don't need `SHUT_OUT`. If the new name is taken or its password is refused, the old account is still shut out, and the log warns that no scheduler was added. Start again with others.
3. **Look at what the thief did,** since neither step undoes it. Check the figures, the released contacts, and each spacecraft's planners, who may include the thief's own accounts.

`SHUT_OUT` works on anyone's account, one for each start. If nobody has that name, or it's the account that `SCHEDULER_NAME` names, the server says so on standard error and exits with 2, and nobody is shut out. An empty setting counts as none.

## Routes

| Route | Who | What |
|-|-|-|
| `POST /join`, `POST /login` | anyone | `{name, password}` gives a bearer `token`, which `POST /logout` ends |
| `POST /password` | anyone signed in | `{old_password, new_password}` gives a new `token`, and ends all of the account's earlier ones. A wrong old password gets 403 `bad_password`, and a new one that `POST /join` would refuse gets 400 |
| `PUT /stations/:station/dishes/:dish` | scheduler | `{turning_seconds}` adds or changes a dish |
| `PUT /spacecraft/:spacecraft` | scheduler | adds a spacecraft |
| `PUT`, `DELETE /spacecraft/:spacecraft/planners/:name` | scheduler | adds or dismisses a planner |
| `PUT /spacecraft/:spacecraft/visibility/:station/:dish` | scheduler | `{periods: [{start, end}]}` replaces the list |
| `PUT /spacecraft/:spacecraft/round-trips` | scheduler | `{round_trips: [{start, end, seconds}]}` replaces the list. A signal sent in that period is back `seconds` later |
| `POST /spacecraft/:spacecraft/contacts` | its planners | `{earliest_start, latest_start, sending_seconds, overlap_seconds}` books a contact. With no `latest_start` the time is exact, and the overlap is 60 if it's left out |
| `POST /spacecraft/:spacecraft/contacts/:id/release` | its planners, scheduler | releases the sending and the listening |
| `GET /spacecraft/:spacecraft`, and its `/visibility/:station/:dish`, `/round-trips`, `/contacts` and `/contacts/:id` | its planners, scheduler | what's stored. The most recently booked contact comes first |
| `GET /stations/:station/schedule?from=&until=` | any planner, scheduler | every mission's bookings there, in order. `from` is now if it's left out |
| `GET /dishes` | any planner, scheduler | the network's dishes |
| `GET /healthz` | anyone | whether it's up |

- Times are RFC 3339, in whole seconds, and a period leaves out its end. The name of a station, dish or spacecraft is up to 64 of `a-z`, `0-9`, `-` and `_`, and any other gets 404.
- Dishes, contacts and schedules come in pages. Pass `limit` (100, at most 1,000), and the reply's `next` as `cursor`.
- An error is `{error, message}`. A contact that can't be booked gets 409 with `no_antenna_time`, `no_round_trip`, `too_late` or `too_many_contacts`. Figures that would spoil confirmed contacts get 409 `contacts_affected`, with those `contacts`.
- To retry a booking safely, send the same `idempotency-key` header, within a day. The retry gets the first reply, or 409 `already_done` if that wasn't kept.
- An account gets ten wrong old passwords at `POST /password`, and then one try every 30 seconds. A try that's too soon waits or gets 429.
- Sending, turning and an overlap each take up to a day, and a round trip up to 30 days. A request's starts span up to 31 days. A spacecraft has up to 1,000 round trips, 100 dishes with 1,000 periods each, and 10,000 unfinished contacts.
- A search reads every mission's bookings from the request's first start to its last possible reply. A million of them take about a second and 600 MB, and other writes wait meanwhile. It's stopped after 10 seconds, or at the server's memory limit, `STET_MEMORY`.

NOTES.md has the smaller rules, such as which dish is chosen.

## What's proved, and what isn't

**Proved of every route,** whatever the clock says (src/state.stet and src/valid.stet):
- A contact's listening runs from the start of its sending to the end, both shifted by exactly its round trip, with exactly its overlap at each handover.
- No two contacts ever hold a dish for the same second.
- When a booking is made, its dish can see the spacecraft throughout, and has time to turn from now and to and from each booking for another spacecraft. The contact's round trip is the one that's supplied for all of its sending.
- A confirmed contact holds its sending and all of its listening, and nothing else is booked. So neither a released contact nor the wait for a reply holds a dish.
- When a contact is released after it has begun, each dish is remembered to have been in use up to then, and no use is remembered that didn't happen.
- Only the scheduler changes dishes, spacecraft, forecasts and planners. Only a spacecraft's planners book for it, and only they or the scheduler release. A contact is never moved or removed.

No route calls the library's function that shuts an account out, which is also proved (src/main.stet). The limits in package.stet keep any code from letting one back in or removing it.

**Proved of the search,** against every dish, pass and booking in the store (src/search.stet):
- It never refuses a request that fits. It gives the earliest start that fits, and the fewest handovers that are possible at that start.
- The contact has the length and overlap that were asked for, and starts when it was allowed to. Every second of its reply is heard, and each handover is between two different dishes.
- The sending and each listening period get the dish that stays free longest from their own start, and in a tie, the first by station and then by dish.
- On the same schedule, two requests that get the same sending period, with the same overlap, get the same dishes.

**Proved of the checks on new figures** (src/conflicts.stet): they name just the contacts that would be out of sight in the time that they're asked about, and just the unfinished ones whose round trip would be wrong. If they name none for a turning time, it fits between each booking that hasn't begun and the dish's last use for another spacecraft, even by a contact that has since been released. Merging visibility periods or round trips changes no second's figure.

**Where the proofs stop:**
- They're about calls that return, so they don't rule out a panic, such as an overflow, or running out of memory or time. Any of those would fail that request and save nothing.
- They trust the library's sign-in and store, and end short of the JSON in both directions.
- Most rest on src/valid.stet, which is proved of a new server and kept by every change. Nothing checks it of rows that are read from the disk, though the store won't start from a damaged journal.
- That the routes go on to accept a valid request, and refuse figures that would spoil a contact, isn't proved.

**Checked on every change,** which is refused if it fails: a contact has all of its bookings or none. A new contact is in sight, clear of the others with time to turn, and has the right round trip. New figures leave that true of what's still to come. These guards are only tested, apart from the proved checks above that they call.

**Only tested:** that a request which fits gets past the routes and the guards, even with the clock set back; that a turning time which fits is accepted, and that releasing the contacts which are named for one that doesn't is enough; that a contact can't be released once it's over; the schedules, the JSON and the scheduler's refusals (against a plain model); who may read what, and that a planner learns nothing of a mission that has no bookings; that a new password or `SHUT_OUT` ends an account's old access and changes nothing else; and races, crashes and disk faults. The search is also tested against a count of every step, with bookings of up to a day. test/largest.py runs the built server at the limits above, and test/leak.py takes back a password on it.
