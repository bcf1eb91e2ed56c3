# Notes

## Open questions about the spec
- **What if the round trip changes while a command is being sent?** The scheduler supplies round trips by period of sending. No single shift would be exact across a change, so sending always lies inside one such period.
- **What if the scheduler's new figures would spoil a confirmed contact?** They're refused, and the reply names the contacts. The scheduler releases those and sends the figures again. Nothing is moved or dropped silently.
- **Does a request need someone's approval?** No. If it fits, it's confirmed at once: first come, first served.
- **Can a dish send and listen at once?** Yes, for the same contact, which matters when the round trip is shorter than the sending. Two contacts never share a dish.
- **May two dishes send to one spacecraft at once?** The spec doesn't forbid it, so two contacts may. A planner who doesn't want that asks for separate times.

## Rules that must always hold
1. Listening covers my whole reply, shifted by exactly the supplied round trip, and dishes overlap at each handover.
2. A dish is booked only while it can see the spacecraft.
3. No dish is promised to two contacts at once, and it always has time to turn between spacecraft.
4. My sending and listening are confirmed together and released together, even through a crash.
5. The time between sending and listening stays available: a request that fits is never refused for lack of a dish.
6. Only the scheduler changes the network's figures. Only my spacecraft's planners book for it, and only they or the scheduler release its contacts.

## Other rules
- A dish needs no turning time between two contacts with the same spacecraft.
- A new booking starts more than the dish's turning time from now, since an idle dish may be pointing anywhere.
- Reception is handed over as few times as possible. Where several dishes could serve, the one that stays free longest is chosen.
- Sending is never handed over, so one dish has to see all of it.
- A contact can be released until its reply has ended, and that takes all of it off the schedules, even a part that's past. Releasing it again changes nothing.
- New visibility has to cover each booking that hasn't ended. New round trips have to keep the figure for each contact whose reply hasn't ended. A longer turning time has to fit before each booking that hasn't begun.
- A dismissed planner's contacts stay, as they belong to the mission.
- Every day has 86,400 seconds, so a leap second inside a round trip isn't allowed for.
- Stations, dishes, spacecraft, accounts and past contacts are never deleted. To retire a dish, empty its visibility.
