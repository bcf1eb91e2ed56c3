// The rules that every change to the store has to pass.
part of state

pub State is saved_state.Stored {
  keeps_members = true

  // The routes refuse a bad request themselves. These rules are for the day that one has a bug.
  fn rules(before: State, after: State, edit tx: Tx) {
    // A new table won't compile until it's listed here.
    State { dishes, spacecraft, visibility, planners, contacts, bookings: _, released_uses: _ } =
      after
    (is_scheduler, now) = (tx.role >= scheduler_role, tx.now.seconds())

    same_network = dishes.all_changes(before.dishes, (_, _, _) => false)
      and spacecraft.all_changes(before.spacecraft, (_, _, _) => false)
      and visibility.all_changes(before.visibility, (_, _, _) => false)
      and planners.all_changes(before.planners, (_, _, _) => false)
    kept_network =
      tx.keeps_rule("only the scheduler changes the network", is_scheduler or same_network)
    proved require kept_network

    by_planner = contacts.all_changes(before.contacts, ((name, _), earlier, _) => {
      before.planners.has((name, tx.user_id)) or (is_scheduler and earlier is not none)
    })

    kept_by_planner = tx.keeps_rule("only a spacecraft's planners book for it", by_planner)
    proved require kept_by_planner

    is_allowed_change = contacts.all_changes(before.contacts, ((name, _), earlier, later) => {
      match earlier {
        none => later?.status == :confirmed
        some(contact) => later == some(Contact { ..contact, status: :released })
          or (is_scheduler and later is some(refitted) and refitted.is_refit_of(contact, now))
          or (before.planners.has((name, tx.user_id))
            and later is some(shorter)
            and shorter.is_shortening_of(contact, now))
      }
    })

    tx.guard_rule(
      "a contact is only ever released, refitted by the scheduler or shortened by a planner",
      is_allowed_change,
    )
    tx.guard_rule(
      "sending and listening are confirmed or released together",
      guards.keeps_contacts_whole(before, after),
    )

    // A new or refitted contact can break each of these, and so can a new figure from the
    // scheduler.
    tx.guard_rule(
      "a dish is booked only while it can see the spacecraft",
      guards.keeps_bookings_in_sight(before, after, now),
    )
    tx.guard_rule(
      "a dish has one contact at a time, and time to turn",
      guards.keeps_bookings_apart(before, after, now),
    )
    tx.guard_rule(
      "a contact has the round trip that was supplied",
      guards.keeps_round_trips_right(before, after, now),
    )

    // Only the tests that break a rule on purpose skip these proofs (see package.stet).
    if not tx.skips_proof {
      proved require if is_valid(before) { is_valid(after) }
      proved require if is_valid(before) { is_allowed_change }
      proved require if is_valid(before) { forgets_no_use(before, after, now) }
      proved require if is_valid(before) { invents_no_use(before, after, now) }

      // A change that shortens a contact books nothing, and the last four are for every other.
      spec shortens = valid.shortens_any(before, after)
      proved require if is_valid(before) and shortens { only_shortens(before, after, now) }
      spec is_other = is_valid(before) and not shortens
      proved require if is_other { books_only_free_time(before, after, now) }
      proved require if is_other { uses_supplied_round_trips(before, after) }
      proved require if is_other { refits_only_spoiled(before, after, now) }
      proved require if is_other { keeps_what_has_begun(before, after, now) }
    }
  }
}
