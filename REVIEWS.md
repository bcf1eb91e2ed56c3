# Reviews

## 7 January 2027, at f7f6630

### Bugs, worst first

1. **An account whose name looks like an email address can never be made a planner.**
   - Input: after README.md's example, `POST /join` with `{"name":"ann@example.com","password":"another password"}`. That gets 200, and so does logging in. The scheduler then sends `PUT /spacecraft/new-horizons/planners/ann@example.com`.
   - Right answer: 204, and she can book. README.md lets anyone sign up and the scheduler appoint them, and excepts no names. If such a name isn't meant to be usable, `/join` should refuse it.
   - What happened: 404 `not_found`, "Nobody has that name.", though joining again gets 409 `taken`. The account never gets access. It's the same with `%40` for the `@`, and for `ann@jpl`.
2. **A refit of a size that README.md says takes about 3 seconds is stopped after 10.** This is minor: it takes thousands of contacts a day, and nothing is lost.
   - Input: one dish that turns in 600 seconds, with visibility and a round trip of 54,010 seconds for 40 days from 2035-01-01T00:00:00Z. Book 10,000 contacts of 9 seconds at exact starts, one every 20 seconds from then. Send a round trip of 54,011 for the same period, with `"refit": true`.
   - Right answer: 200, since all keep their sending. README.md says "10,000 on one dish take about 3 seconds if they keep their sending", and warns only of contacts that have to move.
   - What happened: 422 `over_cpu` after 10 seconds, and nothing changed. In ten parts it went through, and no contact moved. With 10,000 contacts, one every 4 minutes took 2.1 seconds, and one a minute took 9.8. With one every 4 seconds, 1,000 took 0.4 seconds, 2,500 took 2.5, and 5,000 took 9.9.

### For the owner to decide

README.md or NOTES.md allows each of these. I tried them, and each could hurt a user.

- **A retried booking can report time that the planner no longer has.** Book with an `idempotency-key`, shorten the contact, release it, and retry. The reply is 201, `confirmed`, for 00:00 to 03:00, though another contact now has 01:00 to 02:00.
- **A refit just before a reply fails for turning time, even on the dish that was to hear it.** With the reply 3 seconds away and a turning time of 5, one more second of round trip got 409 `contacts_affected`. That dish had just sent to the same spacecraft, and had no other booking. With the example's dishes, this is the last ten minutes before each reply.
- **A release gives up the reply to what has been sent,** which a shortening refuses to do. It gets 200, and the sending that took place leaves the schedule too. The 409 above tells the scheduler to do just that.
- **A longer turning time isn't compared with the time until an idle dish's next booking.** A day's turning time got 200 with a booking 7 seconds away.

### What I tried, and found right

All on the built server:
- About 390,000 drawn bookings, shortenings, releases, turning times, forecasts and refits on 600 small networks, against a separate model that tries every second. They ran on the real clock, so contacts began and ended meanwhile. Every answer agreed, and so did the contact lists and schedules after a kill.
- Shortening to each edge of a handover and of the second that's under way, and dropping a dish that had begun listening, which still got its time to turn.
- 32 identical shortenings from 16 callers, and then 32 requests for the freed hour. Fifteen kills while eight callers booked and shortened lost no answered change and split no contact.
- Strangers, another mission's ids and cursors, a reused idempotency key, odd JSON and account names, and times from the years 0 to 9999.
- A new password and `SHUT_OUT` across kills, and a second server on the same data, which is refused.
- A journal that's emptied, halved or has a flipped bit, which is refused. After a kill, one that's cut inside its last write opens without that write, and the log says so.
- The largest contact, with a handover every second for a day: 1.4 seconds to book, and 2.2 to shorten.

I didn't set the clock back or fill the disk.
