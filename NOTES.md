# Notes

## Open questions about the spec
1. Is the advice to cover what has been sent meant for visibility too? It was asked for of round trips, but visibility that starts from now would lose a reply in the same way. So it gets that advice too, but only if the dish can finish the sending. A failed dish's contacts are still to be released.
2. Should a longer turning time be accepted too, once the clock has run on into a released use that a contact was booked over? Only the unchanged one was asked for. A shorter one is accepted as well, but a longer one is refused until that contact begins.

## Rules that must always hold
1. Listening covers my whole reply, shifted by exactly the supplied round trip, and dishes overlap at each handover.
2. A dish is booked only while it can see the spacecraft.
3. No dish is promised to two contacts at once, and it always has time to turn between spacecraft.
4. My sending and listening are confirmed together, shortened together and released together, even through a crash.
5. The time between sending and listening stays available: a request that fits is never refused for lack of a dish.
6. Only the scheduler changes the network's figures. Only my spacecraft's planners book for it or shorten its contacts, and only they or the scheduler release them.
7. Of the dishes that could serve, I get the one that stays free longest. A sending that a refit keeps isn't chosen again, and nor is any dish when I shorten a contact.
8. On the same schedule, two requests that get the same sending time, with the same overlap, get the same dishes, however wide their windows were.
9. Once I've changed my password, neither the old one nor any earlier token gets anyone in, even after a crash.
10. An account that's shut out can do nothing, and only whoever starts the server can shut one out.
11. Neither changing a password nor shutting an account out changes a contact, a figure or anyone else's access.
12. Apart from release and shortening, my contact changes only when the scheduler asks for a refit to figures that spoil it. It then still starts inside the window that I asked for, with my latest length and my overlap, and nothing that has begun is changed.
13. New figures and all of their refits are saved together or not at all, even through a crash.
14. Shortening moves nothing. The time that I give up is free for others at once, and no other contact changes.
15. The scheduler can find every planner of every spacecraft, and can appoint or dismiss any account, whatever its name.
16. A dish has time to turn from a released contact's use, even when the clock is set back into that use.

## Other rules
- A request needs no approval. If it fits, it's confirmed at once: first come, first served.
- Sending always lies inside one of the periods for which a round trip is supplied, since no single shift would be exact across a change.
- A dish may send and listen at once for the same contact, which matters when the round trip is shorter than the sending.
- Two contacts may send to one spacecraft at once, from different dishes. A planner who doesn't want that asks for separate times.
- A dish needs no turning time between two contacts with the same spacecraft.
- A new booking starts more than the dish's turning time from now, since an idle dish may be pointing anywhere.
- Reception is handed over as few times as possible.
- The dish is chosen for the sending and for each listening period, each judged from its own start. A dish stays free until it loses sight of the spacecraft, reaches its next booking or must begin turning for another spacecraft's, however far ahead that is.
- Among dishes that stay free until the same second, the first by station name is chosen, and then by dish name. Names are compared byte by byte, so `dss-10` comes before `dss-9`.
- Sending is never handed over, so one dish has to see all of it.
- A contact can be released until its reply has ended, and that takes all of it off the schedules, even a part that's past. Releasing it again changes nothing.
- A shortening can't take back a second of sending that has begun, since its reply has to be heard (rule 1). At 00:30:00, a sending from 00:00 can be cut to 1,801 seconds but not to 1,800, and one that has ended can't be cut at all.
- Asking for the length that a confirmed contact already has gets 200 even once it's over, so a late retry is safe too.
- A shortening drops a listening dish if the one before it hears the reply to its new end, even if their overlap has begun. All of its booking then leaves the schedule, and counts as a released one does toward the dish's use.
- A shortening books nothing, so it's allowed even if today's figures wouldn't allow the contact.
- New figures that would spoil a confirmed contact are refused, and the reply names the contacts. The scheduler releases those and sends the figures again, or asks for a refit. A refit never releases a contact.
- If round trips leave out any part of a named contact's sending that has begun, the refusal gives the earliest start of such a sending and advises no release, even if it names other contacts too. So does one for visibility that leaves out only a past part of a sending that's under way on that dish.
- A booking has begun from its first second. A sending that's under way is in sight only if the new visibility covers all of it, even the part that's past.
- A refit chooses all of a contact's listening afresh, so each dish needs its time to turn from now, even one that had the same period before.
- A contact that finds no place still holds whatever it couldn't give up while the others look for theirs.
- A refit adds no contact, so it's allowed when a spacecraft has all 10,000.
- A booking that's retried with its `idempotency-key` gets the first reply, even if the contact has been refitted, shortened or released since.
- New visibility has to cover each booking that hasn't ended. New round trips have to keep the figure for each contact whose reply hasn't ended. A turning time has to fit between each booking that hasn't begun and the dish's use before it.
- A longer turning time needn't fit between now and an idle dish's next booking. A dish turns toward its next booking as soon as it's idle.
- A contact that's released after it has begun still counts as a use of its dishes, up to the release, so a dish has to turn from it, and needn't turn to its spacecraft again. If the clock is set back into that use, only its own spacecraft can have the rest of it. If the clock is set back to before that use, it doesn't count until the clock reaches it again.
- A released use only stands in the way of a turning time that's longer than the dish's present one, since a contact may have been booked while that use didn't count.
- If the clock is set back, what was over counts as unfinished again, and holds its dishes even where newer figures wouldn't allow it. A new request is judged by today's figures, and isn't refused because an older booking doesn't fit them.
- A page of spacecraft with very many planners may have fewer than its `limit`. The list has ended only when `next` is null.
- A dismissed planner's contacts stay, as they belong to the mission.
- Every day has 86,400 seconds, so a leap second inside a round trip isn't allowed for, and 23:59:60 is read as the midnight after it.
- Stations, dishes, spacecraft, accounts and past contacts are never deleted. To retire a dish, empty its visibility.
- There's no quota on storage. Planners are appointed and trusted, and the service runs inside the network's own walls.
- An account that changes its password keeps its name, its powers and its spacecraft. A restart never puts an old password back, whatever `SCHEDULER_PASSWORD` says.
- An account is shut out for good, and its name stays taken. Its contacts and figures stay, and it's among a spacecraft's planners until the scheduler dismisses it.
- A new password may be the same as the old one. That still ends every earlier token.
- `SHUT_OUT` ignores case, as logging in does. It's refused if it names the same account as `SCHEDULER_NAME`, even one that's already shut out, and a start that it stops adds no scheduler.
- A wrong password for an account that's shut out gets 401, as for any other.
