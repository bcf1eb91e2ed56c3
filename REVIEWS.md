# Reviews

## 7 January 2027, at f7f6630

### Bugs, worst first

1. **An account whose name looks like an email address can never be made a planner.**
   - Input: after README.md's example, `POST /join` with `{"name":"ann@example.com","password":"another password"}`. That gets 200, and so does logging in. The scheduler then sends `PUT /spacecraft/new-horizons/planners/ann@example.com`.
   - Right answer: 204, and she can book. README.md lets anyone sign up and the scheduler appoint them, and excepts no names. If such a name isn't meant to be usable, `/join` should refuse it.
   - What happened: 404 `not_found`, "Nobody has that name.", though joining again gets 409 `taken`. The account never gets access. It's the same with `%40` for the `@`, and for `ann@jpl`.
2. **A refit of a size that README.md says takes about 3 seconds is stopped after 10.** This is minor: it takes thousands of contacts a day, and nothing is lost.
   - Input: one dish that turns in 600 seconds, with visibility and a round trip of 54,010 seconds for 40 days from 2035-01-01T00:00:00Z. Book 10,000 contacts of 9 seconds at exact starts, one every 20 seconds from then. Send a round trip of 54,011 for the same period, with `"refit": true`.
   - Right answer: 200, since all keep their sending. README.md says "10,000 on one dish take about 3 seconds if they keep their sending", and warns only of contacts that have to move.
   - What happened: 422 `over_cpu` after 10 seconds, and nothing changed. In ten parts it went through, and no contact moved. With 10,000 contacts, one every 4 minutes took 2.1 seconds, and one a minute took 9.8. With one every 4 seconds, 1,000 took 0.4 seconds, 2,500 took 2.5, and 5,000 took 9.9.

### For the owner to decide

README.md or NOTES.md allows each of these. I tried them, and each could hurt a user.

- **A retried booking can report time that the planner no longer has.** Book with an `idempotency-key`, shorten the contact, release it, and retry. The reply is 201, `confirmed`, for 00:00 to 03:00, though another contact now has 01:00 to 02:00.
- **A refit just before a reply fails for turning time, even on the dish that was to hear it.** With the reply 3 seconds away and a turning time of 5, one more second of round trip got 409 `contacts_affected`. That dish had just sent to the same spacecraft, and had no other booking. With the example's dishes, this is the last ten minutes before each reply.
- **A release gives up the reply to what has been sent,** which a shortening refuses to do. It gets 200, and the sending that took place leaves the schedule too. The 409 above tells the scheduler to do just that.
- **A longer turning time isn't compared with the time until an idle dish's next booking.** A day's turning time got 200 with a booking 7 seconds away.

### What I tried, and found right

All on the built server:
- About 390,000 drawn bookings, shortenings, releases, turning times, forecasts and refits on 600 small networks, against a separate model that tries every second. They ran on the real clock, so contacts began and ended meanwhile. Every answer agreed, and so did the contact lists and schedules after a kill.
- Shortening to each edge of a handover and of the second that's under way, and dropping a dish that had begun listening, which still got its time to turn.
- 32 identical shortenings from 16 callers, and then 32 requests for the freed hour. Fifteen kills while eight callers booked and shortened lost no answered change and split no contact.
- Strangers, another mission's ids and cursors, a reused idempotency key, odd JSON and account names, and times from the years 0 to 9999.
- A new password and `SHUT_OUT` across kills, and a second server on the same data, which is refused.
- A journal that's emptied, halved or has a flipped bit, which is refused. After a kill, one that's cut inside its last write opens without that write, and the log says so.
- The largest contact, with a handover every second for a day: 1.4 seconds to book, and 2.2 to shorten.

I didn't set the clock back or fill the disk.

## 7 January 2027, a second review, at ec7b30a

The code is as it was for the review above, so its two bugs are still open.

### Bug

1. **With the clock set back, a dish is booked inside a released contact's use, and its turning time then can't be saved.** This is minor: the clock has to go back by more than the turning time, and nothing is lost.
   - Input, in a scene on `with_network`: Ann books Juno for two hours at exactly 00:00, which Madrid sends. She releases it at 01:05. The clock is set back to 00:45, and Bo asks for an hour with Lucy at exactly 01:00. The scheduler then sends Madrid's turning time again, unchanged at 600.
   - Right answer: 409 `no_antenna_time` for Bo, and 200 for the scheduler. NOTES.md says that the released contact "still counts as its dishes' last use, up to the release, so a dish has to turn from it", unless the clock goes back to before that use. So Lucy can't have Madrid until 01:15.
   - What happened: Bo got 201, with Madrid sending from 01:00. The scheduler got 409 `contacts_affected`, and was told to release Bo's contact, though no figure had changed. A turning time of 0 got the same.

### For the owner to decide

README.md or NOTES.md allows each of these. I tried them, and each could hurt a user. The first matters most.

- **A thief can keep access that README.md's steps for a leaked password won't find.** Step 3 says to check each spacecraft's planners, but no route lists the spacecraft, and the log doesn't name them. With the example's scheduler password, I added a spacecraft `x7q`, gave it a round trip and Madrid's visibility, and made a new account its planner. After `SHUT_OUT`, the dishes, figures, planners, contacts and schedules that the new scheduler knew of were all as before. That account still read Madrid's schedule, and then booked Madrid from 03:00 to 09:00, so Ann got 409 `no_antenna_time`. The spacecraft's name shows only once it has a booking.
- **A refused turning time can name a contact that needn't be released.** One dish turns in 600 seconds. Spacecraft `a`, `b` and `c` have round trips of 10, 20 and 30 hours, and send for 3,000 seconds at 00:00, 01:00 and 09:00. A turning time of 900 names `b`'s contact and `a`'s, and says "Release them first." Releasing `a`'s alone is enough, and a release can't be undone.
- **Round trips that start from now are refused while a reply is on its way,** even with the same figure and a refit. The message says to release the contact, which loses the reply, when the list only needed to keep the past sending's period.
- **Finer round trips rule out long contacts.** With the example's figure rising by a second each hour, a request for 3,601 seconds gets 409 `no_round_trip`, and Ann's three hours can't be refitted.

The first review's last gap, on a longer turning time, was settled by the owner in the ticket at 9f2a5ea.

### What I tried, and found right

In scenes:
- A full disk and failing syncs, under a booking, a shortening, a release, a refit and a new password. Each was refused, writes resumed once the disk was mended, and the bookings and the old password outlasted a power cut. `/healthz` says 200 meanwhile.
- Refitting and shortening a contact that had been over, under newer figures, with the clock set back 22 hours.

On the built server:
- Running out of memory on the largest contact, at 15 limits from 140 to 280 MB. It was refused and never appeared, even after a kill. With 128 MB full of ordinary contacts, shortening, releasing, refitting and logging in still worked. At 40 MB nobody could log in, and the log warns that this is too small.
- 3,000 contacts saved by the build before refits, opened with 30 kills during startup, and then refitted. An old contact could be shortened, and an old idempotency key got its first reply. Going back works as README.md says.
- Data that's reached through a link, which works, and replaced while in use, which gets 503 for writes.
- 189 pairs of names and passwords, on which `/password` agreed with `/join`. Two password changes racing each other and logins with the old password. Dismissal racing a booking and its retries. Odd spellings in `SHUT_OUT` and in planners' paths.
- 1,500 schedule ranges in pages of 1 to 1,000, with tied starts, day-long bookings and stations whose names begin alike, against the contact list. Offsets that carry a time past the year 9999 or before 0 get 400.
- README.md's steps for a failed dish on 3,000 drawn networks, which never needed a third try.
- Refitting 1,000 contacts under 1,000 days of forecasts: 0.14 seconds on a dozen dishes, and 0.6 on 100.
