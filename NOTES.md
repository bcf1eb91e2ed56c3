# Notes

## Rules that must always hold
1. Listening covers my whole reply, shifted by exactly the supplied round trip, and dishes overlap at each handover.
2. A dish is booked only while it can see the spacecraft.
3. No dish is promised to two contacts at once, and it always has time to turn between spacecraft.
4. My sending and listening are confirmed together, shortened together and released together, even through a crash.
5. The time between sending and listening stays available: a request that fits is never refused for lack of a dish.
6. Only the scheduler changes the network's figures. Only my spacecraft's planners book for it or shorten its contacts, and only they or the scheduler release them.
7. For my sending and for each listening period, I get the dish that stays free longest from that period's own start.
   - A dish stays free until it loses sight of the spacecraft, reaches its next booking or must begin turning for another spacecraft's, however far ahead that is.
   - A tie goes to the first by station name, and then by dish name. Names are compared byte by byte, so `dss-10` comes before `dss-9`.
   - So on the same schedule, two requests that get the same sending time, with the same overlap, get the same dishes, however wide their windows were.
   - No dish is chosen again for a sending that a refit keeps.
8. A dish has time to turn from a released use, and needn't turn to that use's spacecraft again. A *released use* is the part of a booking that had begun when its contact was released, or when a shortening dropped it.
   - If the clock is set back into that use, only its own spacecraft can have the rest of it.
   - If the clock is set back to before that use, it doesn't count until the clock reaches it again.
   - A contact may have been booked while the use didn't count. So a released use can rule out a turning time that's longer than the dish's present one, but no other.
9. Apart from release and shortening, my contact changes only when the scheduler asks for a refit to figures that spoil it. It then still starts inside the window that I asked for, with my latest length and my overlap, and nothing that has begun is changed.
10. New figures and all of their refits are saved together or not at all, even through a crash.
11. Shortening moves nothing, and chooses no dish again. The time that I give up is free for others at once, and no other contact changes.
12. The scheduler can find every planner of every spacecraft, and can appoint or dismiss any account, whatever its name.
13. Once I've changed my password, no earlier token gets anyone in, and nor does the old password unless I chose it again, even after a crash or a restart. I keep my name, my powers and my spacecraft, and no contact, figure or other account's access changes.
14. An account that's shut out can do nothing, for good, and only whoever starts the server can shut one out. No contact, figure or other account's access changes. Its name stays taken, and it's among a spacecraft's planners until the scheduler dismisses it.

## Other rules

### Booking
- A request needs no approval. If it fits, it's confirmed at once: first come, first served.
- A dish may send and listen at once for the same contact, which matters when the round trip is shorter than the sending.
- Two contacts may send to one spacecraft at once, from different dishes. A planner who doesn't want that asks for separate times.
- A dish needs no turning time between two contacts with the same spacecraft. But a new booking starts more than the dish's turning time from now, since an idle dish may be pointing anywhere.

### Releasing and shortening
- A contact can be released until its reply has ended, and that takes all of it off the schedules, even a part that's past. Releasing it again changes nothing.
- A shortening drops a listening dish if the one before it hears the reply to its new end, even if their overlap has begun. All of the dropped booking leaves the schedule.
- A shortening books nothing, so it's allowed even if today's figures wouldn't allow the contact.

### New figures
- A turning time has to fit between each booking that hasn't begun and the dish's use before it. A dish turns toward its next booking as soon as it's idle, so the time isn't counted from now.
- A refusal advises covering what has been sent if round trips leave out any part of a named contact's sending that has begun, or if visibility leaves out only a past part of a sending that's under way on that dish. It gives the earliest start of such a sending, and advises no release, even if it names other contacts too.
- In a refit, a contact that finds no place still holds whatever it couldn't give up while the others look for theirs.

### Time
- A booking has begun from its first second.
- If the clock is set back, what was over counts as unfinished again, and holds its dishes even where newer figures wouldn't allow it. A new request is judged by today's figures, and isn't refused because an older booking doesn't fit them.
- Every day has 86,400 seconds, so a leap second inside a round trip isn't allowed for. At the end of June or December, 23:59:60 is read as the midnight after it, and on any other day it's refused.

### Spacecraft, dishes and accounts
- Stations, dishes and spacecraft are never deleted. To retire a dish, empty its visibility.
- A dismissed planner's contacts stay, as they belong to the mission.
- A page of spacecraft with very many planners may have fewer than its `limit`. The list has ended only when `next` is null.
- `SHUT_OUT` ignores case, as logging in does. It can't name the same account as `SCHEDULER_NAME` even once that's shut out, and a start that it stops adds no scheduler.
- An account that's shut out gets 403 at login only for its right password, and 401 for a wrong one.
