# Deep Space Antenna Time

This is an HTTP service that books antenna time for distant spacecraft. A command that one dish sends may be answered hours later, when that dish has turned away with the Earth. So a *contact* has a sending period on one dish, and listening for the whole reply, which may be on other continents and handed from dish to dish. The wait in between stays free for others.

The network's *scheduler* supplies the figures: when each dish can see each spacecraft, the signal's round trips, and how long each dish takes to turn. A mission's *planners* ask for contacts, and get the earliest sending whose reply can be heard.

## Running it

Build the server, and start it:

    stet build
    SCHEDULER_NAME=scheduler SCHEDULER_PASSWORD='a long password' tmp/main

It listens on 127.0.0.1:8080, or on `HOST` and `PORT`, and keeps its data in data/, or in `DATA`. The first start with a `SCHEDULER_NAME` makes that account. Anyone who can reach the service can sign up, so run it inside the network's own walls.

## Booking a contact

Run this page's examples in order, in a second shell. They need bash, and curl 7.82 or later. First the scheduler logs in, and Ann signs up. `call` prints each reply on its own line, followed by its status.

```sh
api=http://127.0.0.1:8080
field() { sed 's/.*"'$1'":"\([^"]*\)".*/\1/'; }
call() { curl -s -w ' %{http_code}\n' -H "Authorization: Bearer $1" -X $2 $api/$3 ${4:+--json "$4"}; }

scheduler=$(curl -s $api/login --json '{"name":"scheduler","password":"a long password"}' | field token)
ann=$(curl -s $api/join --json '{"name":"ann","password":"another password"}' | field token)
```

The scheduler adds a spacecraft that's 15 hours away there and back, makes Ann its planner, and adds three dishes that see it in turn:

```sh
call $scheduler PUT spacecraft/new-horizons
call $scheduler PUT spacecraft/new-horizons/planners/ann
call $scheduler PUT spacecraft/new-horizons/round-trips \
  '{"round_trips":[{"start":"2035-01-01T00:00:00Z","end":"2035-01-02T00:00:00Z","seconds":54000}]}'
for pass in madrid,00,09 goldstone,08,17 canberra,16,23; do
  IFS=, read station rise set <<< $pass
  call $scheduler PUT stations/$station/dishes/main '{"turning_seconds":600}'
  call $scheduler PUT spacecraft/new-horizons/visibility/$station/main \
    '{"periods":[{"start":"2035-01-01T'$rise':00:00Z","end":"2035-01-01T'$set':00:00Z"}]}'
done
```

Ann asks to send for three hours, starting by 06:00, with five minutes of overlap at each handover. She keeps the contact's id, and reads Canberra's schedule:

```sh
booked=$(call $ann POST spacecraft/new-horizons/contacts \
  '{"earliest_start":"2035-01-01T00:00:00Z","latest_start":"2035-01-01T06:00:00Z","sending_seconds":10800,"overlap_seconds":300}')
echo "$booked"
id=$(echo "$booked" | field id)
call $ann GET stations/canberra/schedule
```

Madrid sends from 00:00 to 03:00. Goldstone listens from 15:00 to 17:00, and Canberra from 16:55 to 18:00. Sending is never handed over, and listening is handed over as few times as possible.

## What you can rely on

It's proved that a contact's listening covers its whole reply, that a new booking's dish can see the spacecraft and has time to turn, and that no two contacts hold a dish at once. It's also proved that the search never refuses a request that fits, and that only the right people can change a figure or a contact.

Other things are only tested, such as who may read what, passwords, the JSON, the order of a refit, and what survives a crash. [The last section](#the-proofs-and-tests-in-detail) says exactly what's proved, and where the proofs stop.

## Shortening or releasing a contact

A planner can give back the end of a contact, even while it's sending:

```sh
call $ann POST spacecraft/new-horizons/contacts/$id/shorten '{"sending_seconds":3600}'
```

Madrid now sends from 00:00 to 01:00, Goldstone listens from 15:00 to 16:00, and Canberra is dropped. Nothing moves, and the contact's `revision` goes up by one.

Asking for the length that a confirmed contact already has gets 200 and changes nothing, even once it's over, so a retry is safe. Otherwise the reply is 409 `cannot_shorten` if the contact is released, over or already shorter, or has already sent for longer than that. The second that's under way counts as sent, so to stop a sending now, allow a few seconds for the request to arrive.

To give back all of a contact, post to its `/release`. That can't be undone, and it gives up the reply to what has been sent, which a shortening keeps.

## Changing the figures

New visibility or round trips replace the whole list. Figures that would spoil confirmed contacts get 409 `contacts_affected`, which names those `contacts`. The scheduler can then mend the figures, ask for a refit, or release the contacts and send the figures again.

### Before you release anything

The list may only start too late, and then starting it earlier is enough.

- **Round trips** have to cover the sending of each reply that's still to be heard, even if that sending is past. If they don't, the message says where to start the list.
- **Visibility** has to cover each booking that hasn't ended. So it has to cover all of a sending or a listening period that's under way, even the part that's past. For a sending, the message says where to start the list. **For listening, it still advises a release, which would lose the reply for nothing.** Read the contact, and start the list no later than that dish began to listen. If Goldstone has been listening since 15:00, a list that starts at 16:00 is refused, even with a refit, and one that starts at 15:00 is accepted.

A refused **turning time** may name more contacts than need releasing, so release one and try again.

### Refitting contacts

With `"refit": true` in the body, new visibility or round trips find new places for the contacts that they spoil. For example, to take a failed dish out of service, empty its visibility. Here a spare takes over Madrid's sending:

```sh
call $scheduler PUT stations/madrid/dishes/spare '{"turning_seconds":600}'
call $scheduler PUT spacecraft/new-horizons/visibility/madrid/spare \
  '{"periods":[{"start":"2035-01-01T00:00:00Z","end":"2035-01-01T12:00:00Z"}]}'
call $scheduler PUT spacecraft/new-horizons/visibility/madrid/main '{"periods":[],"refit":true}'
```

If that gets 409, release the contacts that it names and send it again. Do this for every spacecraft that the dish sees, even one with nothing booked, and start with the most urgent, which gets first pick of the other dishes. When the dish is mended, supply its visibility again. No contact moves back.

In a refit, the spoiled contacts give up their listening, and their sending too if it's out of sight or no longer has one round trip. They look for places in three rounds, each in the order of booking:

1. A contact that still has its sending keeps it, and gets new listening. If there's none, it gives up the sending.
2. It gets what a new request would for exactly the start that it had.
3. It gets what a new request would from its `earliest_start` to its `latest_start`.

If all find a place, the reply has `refitted: [{spacecraft, id, moved}]`, where `moved` says that the sending's time changed, and each contact's `revision` goes up by one. Otherwise the reply is 409 `contacts_affected`, which names those that found none, and nothing changes. A refit never releases a contact.

A refit never changes what has begun, so only round 1 can save a contact whose sending has begun, and nothing can once its listening has. A refit just before a reply can fail too, since each dish needs its turning time from now, even the one that was to hear it.

## If the scheduler's password has leaked

1. **Change it.** Log in, and send `POST /password` with `{old_password, new_password}`. That ends the old password and every earlier token. Restarting with another `SCHEDULER_PASSWORD` does nothing, since that's only used to make the account.
2. **If you can't, shut the account out.** A thief may have changed the password first, or be using up its tries. Stop the server, and start it with a new scheduler, under a name that nobody has:

       SHUT_OUT=scheduler SCHEDULER_NAME=relief SCHEDULER_PASSWORD='a relief password' tmp/main

   The old account's tokens then get 401, and its login gets 403 `shut_out`. That's for good, so later starts don't need `SHUT_OUT`. If the new name is taken or its password is refused, the old account is still shut out, and the log warns that no scheduler was added. Start again with others.
3. **Look at what the thief did,** since neither step undoes it. Read every page of `GET /spacecraft`, which lists each spacecraft with its planners, even one that the thief added. Dismiss any planner that you didn't appoint, and then check each spacecraft's figures and contacts, including the released ones.

`SHUT_OUT` works on anyone's account, one for each start. If nobody has that name, or it's the account that `SCHEDULER_NAME` names, the server says so on standard error and exits with 2, and nobody is shut out. An empty setting counts as none.

## Routes

| Route | Who may call it | What it does |
|-|-|-|
| `POST /join`, `POST /login` | anyone | They take `{name, password}`, and give a bearer `token`, which `POST /logout` ends. |
| `POST /password` | anyone signed in | It takes `{old_password, new_password}`, gives a new `token`, and ends all of the account's earlier ones. A wrong old password gets 403 `bad_password`, and a new one that `POST /join` would refuse gets 400. |
| `PUT /stations/:station/dishes/:dish` | scheduler | It adds or changes a dish, with `{turning_seconds}`. |
| `PUT /spacecraft/:spacecraft` | scheduler | It adds a spacecraft. |
| `PUT`, `DELETE /spacecraft/:spacecraft/planners/:name` | scheduler | They appoint or dismiss any account by its name, ignoring case. A name may be an email address, but nothing checks whose it is, so ask its owner before you appoint one. |
| `PUT /spacecraft/:spacecraft/visibility/:station/:dish` | scheduler | It replaces the list, with `{periods: [{start, end}], refit}`. `refit` is false if it's left out. |
| `PUT /spacecraft/:spacecraft/round-trips` | scheduler | It replaces the list, with `{round_trips: [{start, end, seconds}], refit}`. A signal that's sent in that period is back `seconds` later. No sending spans a change of round trip, so finer figures mean shorter contacts. |
| `POST /spacecraft/:spacecraft/contacts` | its planners | It books a contact, with `{earliest_start, latest_start, sending_seconds, overlap_seconds}`. With no `latest_start` the time is exact, and the overlap is 60 if it's left out. |
| `POST /spacecraft/:spacecraft/contacts/:id/release` | its planners, scheduler | It releases the sending and the listening. If a refusal has advised that, first see [Before you release anything](#before-you-release-anything). |
| `POST /spacecraft/:spacecraft/contacts/:id/shorten` | its planners | It ends the sending and the listening sooner, with `{sending_seconds}`. |
| `GET /spacecraft/:spacecraft`, and its `/visibility/:station/:dish`, `/round-trips`, `/contacts` and `/contacts/:id` | its planners, scheduler | They show what's stored. A contact has its `revision`, and the `earliest_start` and `latest_start` that were asked for. The most recently booked comes first. |
| `GET /stations/:station/schedule?from=&until=` | any planner, scheduler | It lists every mission's bookings there, in order. `from` is now if it's left out. |
| `GET /spacecraft` | scheduler | It lists every spacecraft, as `{spacecraft: [{spacecraft, planners}], next}`, in order of their names, byte by byte. |
| `GET /dishes` | any planner, scheduler | It lists the network's dishes. |
| `GET /healthz` | anyone | It says whether the service is up. |

- Times are RFC 3339, in whole seconds, and a period leaves out its end.
- Dishes, spacecraft, contacts and schedules come in pages. Pass a `limit`, which is 100 if it's left out, and pass the reply's `next` as `cursor`.
- An error is `{error, message}`. A contact that can't be booked gets 409 with `no_antenna_time`, `no_round_trip`, `too_late` or `too_many_contacts`.
- To retry a booking safely, send the same `idempotency-key` header, within a day. The retry gets the first reply, even if the contact has been refitted, shortened or released since, or 409 `already_done` if that reply wasn't kept.

NOTES.md has the smaller rules, such as which dish is chosen.

## Limits

- The name of a station, dish or spacecraft is up to 64 of `a-z`, `0-9`, `-` and `_`, and any other gets 404. A page has up to 1,000 items.
- Sending, turning and an overlap each take up to a day, and a round trip up to 30 days. A request's starts span up to 31 days.
- A spacecraft has up to 1,000 round trips, 100 dishes with 1,000 periods each, and 10,000 unfinished contacts. A refit adds no contact, so it's allowed even then.
- Released contacts and accounts are kept for ever, with no quota on storage.
- An account gets ten wrong old passwords at `POST /password`, and then one try every 30 seconds. A try that's too soon waits or gets 429.
- A search reads every mission's bookings from the request's first start to its last possible reply. A million of them take about a second and 600 MB, and other writes wait meanwhile. It's stopped after 10 seconds, or at the server's memory limit, `STET_MEMORY`.
- A refit is one change, and other writes wait for it. It gets 10 seconds of CPU time, after which the reply is 422 `over_cpu`. Like any change, it also has to fit in `STET_MEMORY` and write at most 64 MiB. Past any of these, nothing changes, so change the list a few days at a time, and break it where no sending is under way.
- On a dozen busy dishes, refitting 1,000 contacts takes 0.1 to 0.3 seconds, or up to a second if each has to search a 31-day window. On one dish, 10,000 take 1 to 2 seconds if they keep their sending, even if they're only seconds apart. The time grows with the bookings in each contact's window, so several thousand that all have to move may be too many. So may those on a dish that turns so slowly that thousands of bookings fit in one turn.
- Older data opens as it is. Contacts from before refits have revision 0, and count as having asked for exactly their start. Take a backup first if you may want to go back, since an older build refuses the data once this one has upgraded it.

## The proofs and tests in detail

**Proved of every route,** whatever the clock says (src/state/rules.stet and src/valid.stet):
- A contact's listening runs from the start of its sending to the end, both shifted by exactly its round trip, with exactly its overlap at each handover.
- No two contacts ever hold a dish for the same second.
- When a booking is made, for a request or by a refit, its dish can see the spacecraft throughout, and has time to turn from now and to and from each booking for another spacecraft. It also has time to turn from what another spacecraft's released contacts had used, unless the clock has been set back to before that use. The contact's round trip is the one that's supplied for all of its sending.
- A confirmed contact holds its sending and all of its listening, and nothing else is booked. So neither a released contact nor the wait for a reply holds a dish.
- If a booking that has begun is released, or dropped by a shortening, the time that it had used still counts as its dish's use. The time that it hadn't used doesn't.
- Only the scheduler changes dishes, spacecraft, forecasts and planners. Only a spacecraft's planners book for it or shorten its contacts, and only they or the scheduler release.
- A contact is never removed. Apart from release and shortening, only the scheduler changes it, and only if the figures spoil it. It then has a higher revision, and keeps its window, its length, its overlap and every booking that has begun.
- A shortened contact keeps its start, window, overlap and round trip, and every second of sending that has begun. Its revision goes up by one. Each booking that's left keeps its dish and its start, and none is added or grows.

No route calls the library's function that shuts an account out, which is also proved (src/main.stet). The limits in package.stet keep any code from letting one back in or removing it.

**Proved of the search,** against every dish, pass and booking in the store (src/search.stet):
- It never refuses a request that fits, which takes one free dish and one round trip for all of the sending, and free dishes for the reply. It gives the earliest start that fits, and the fewest handovers that are possible at that start.
- The contact has the length and overlap that were asked for, and starts when it was allowed to. Every second of its reply is heard, and each handover is between two different dishes.
- The sending and each listening period get the dish that stays free longest from their own start, and in a tie, the first by station and then by dish.
- On the same schedule, two requests that get the same sending period, with the same overlap, get the same dishes.

**Proved of a refit** (src/refit.stet and src/search.stet):
- One that fails leaves every contact and booking as it was.
- For a sending that's kept, the search finds new listening whenever free dishes can hear the reply, with the fewest handovers and the dishes that stay free longest. That the refit then uses it, and fails only when a contact has no place, is only tested.

**Proved of a shortening** (`State.shorten` in src/state/changes.stet):
- It's accepted just when the contact is confirmed, and its sending either has that length already, or would end sooner than before but after now. So once the sending has ended, it can't be cut, even if the reply is still to come.
- The sending then has the length that was asked for, and the reply to each second that has been sent is still heard.
- No other contact changes, and a refusal or a retry changes nothing at all.

**Proved of the checks on new figures** (src/conflicts.stet):
- The check on visibility names just the contacts with a booking that would be out of sight, in the stretch of time that it's given. That it's given all of the time from now on is only tested.
- The check on round trips names just the unfinished contacts whose round trip would be wrong.
- If the check on a turning time names no contact, the time fits between each booking that hasn't begun and the dish's booking before it, unless that's for the same spacecraft, or the dish has turned since for a contact that was released. If the check is told that the time is longer than before, it also fits after the dish's last use by a released contact. Telling it so is only tested. The time needn't fit between now and an idle dish's next booking.
- Merging visibility periods or round trips changes no second's figure.

**Where the proofs stop:**
- They're about calls that return, so they don't rule out a panic, such as an overflow, or running out of memory or time. Any of those would fail that request and save nothing.
- They trust the library's sign-in and store, and end short of the JSON in both directions.
- Most rest on src/valid.stet, which is proved of a new server and kept by every change. Nothing checks it of rows that are read from the disk, though the store won't start from a damaged journal. After a crash, it drops a last write that's incomplete, and logs that.
- That the routes go on to accept a valid request, and refuse figures that would spoil a contact, isn't proved.

**Checked on every change** (src/guards.stet), which is refused if it fails: A contact has all of its bookings or none. It starts inside its window. A new or refitted contact has the right round trip, and its new bookings are in sight and clear of the others, with time to turn. New figures leave that true of what's still to come. These guards are only tested, apart from the proved checks above that they call.

**Only tested:**
- A request that fits, or a shortening that's allowed, gets past the routes and the guards, even with the clock set back.
- A turning time that fits is accepted, and a released contact's use never rules out an unchanged one. For one that's refused, releasing the contacts that are named is enough.
- A contact can't be released once it's over.
- A refit happens only when it's asked for, and is saved together with its figures.
- A refit's rounds, their order and its reply, the schedules, the JSON and the scheduler's refusals all agree with plain models.
- A refusal advises covering what has been sent, and not a release, if the list starts too late for a sending.
- The scheduler can list every spacecraft's planners, and appoint or dismiss any account.
- Each caller can read only what the table of routes allows, and a planner learns nothing of a mission that has no bookings.
- A new password or `SHUT_OUT` ends an account's old access, and changes nothing else.
- Older data opens, and the rules hold through races, crashes and disk faults.

The search is also tested against a count of every step, with bookings of up to a day. test/largest.py runs the built server at the limits above, test/refit.py times refits, and test/leak.py takes back a password on it.
