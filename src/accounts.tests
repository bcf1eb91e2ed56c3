import tasks
import server/scenarios { anonymous, as_user, checkpoint, kill, power_loss, start, wait }
import ./scenes {
  Example, example_as_seen_by, post_password, put_dish, release, sign_up, try_joining, try_password,
  with_example, with_server,
}

test "a new password ends the old one and every earlier token, and nothing else" with scenarios {
  with_example((Example { scheduler, ann, booked }) => {
    second = as_user("ann").with_login(try_password("ann", "another password"))
    (seen, since) = (example_as_seen_by(scheduler), checkpoint())
    changed = post_password(ann, "another password", "a fresh password")
    expect changed.status() == 200 and changed.text_at("name") == "ann"

    for earlier in [ann, second] { expect earlier.get("/dishes").status() == 401 }
    expect try_password("ann", "another password").status() == 401
    expect try_password("ann", "a fresh password").status() == 200
    expect since.places_reached("a fresh password").is_empty()
    expect scenarios.count_writes_containing("a fresh password") == 0

    renewed = as_user("ann").with_login(changed)
    expect example_as_seen_by(scheduler) == seen and example_as_seen_by(renewed) == seen
    listed = renewed.get("/spacecraft/new-horizons/contacts")
    expect listed.text_at("contacts.0.status") == "confirmed"
    expect put_dish(renewed, "madrid", "spare", 600).status() == 403
    expect release(renewed, booked).text_at("status") == "released"
  })
}

test "a refused change of password changes nothing" with scenarios {
  with_example((Example { ann, .. }) => {
    wrong = post_password(ann, "not my password", "a fresh password")
    expect wrong.status() == 403 and wrong.text_at("error") == "bad_password"
    expect post_password(ann, "another password", "short").status() == 400
    expect ann.post("/password", `{"new_password":"a fresh password"}`).status() == 400
    expect post_password(anonymous(), "another password", "a fresh password").status() == 401

    expect ann.get("/dishes").status() == 200
    expect try_password("ann", "another password").status() == 200
    expect try_password("ann", "a fresh password").status() == 401
  })
}

test "a new password is refused just when joining would refuse it" with scenarios {
  name = "Iris Großé"
  (password, status) = each(
    ("Iris Großé", 400),
    ("\tiRIS gROSSÉ\u{a0}", 400),
    ("İrıs Große\u{301}", 400),
    ("Iris Große", 200),
    ("Iris Großé\u{0}", 200),
    ("password", 400),
    ("", 400),
    ("x".repeat(4_096), 200),
    ("x".repeat(4_097), 400),
  )

  with_server(() => expect try_joining(name, password).status() == status)
  with_server(() => {
    iris = as_user("iris").with_login(try_joining(name, "another password"))
    changed = post_password(iris, "another password", password)
    expect changed.status() == status
    if status == 400 {
      expect changed.text_at("error") == "bad_password"
      expect try_password(name, "another password").status() == 200
      expect iris.post("/logout", "").status() == 204
    }
  })
}

test "a restart doesn't put the scheduler's old password back" with scenarios {
  with_example((Example { scheduler, .. }) => {
    expect post_password(scheduler, "a long password", "a longer password").status() == 200
    if each(true, false) { kill() } else { power_loss() }
    start([])

    expect try_password("scheduler", "a long password").status() == 401
    expect scheduler.get("/dishes").status() == 401
    renewed = as_user("scheduler").with_login(try_password("scheduler", "a longer password"))
    expect put_dish(renewed, "madrid", "spare", 600).status() == 200
  })
}

test "guesses at the old password are slowed" with scenarios {
  with_server(() => {
    ann = sign_up("ann")
    for guess in 0..10 {
      expect post_password(ann, "guess {guess}", "a fresh password").status() == 403
    }

    // From here there's one try every 30 seconds, and one that's too soon isn't looked at.
    expect post_password(ann, "ann password", "a fresh password").status() == 429
    wait(30s)
    expect post_password(ann, "ann password", "a fresh password").status() == 200
  })
}

test "whatever fails, a password and its tokens end together" with scenarios {
  set_time_limit(120s)
  with_server(() => {
    (ann, second) = (sign_up("ann"), scenes.log_in("ann"))
    changed = simulate(() => post_password(ann, "ann password", "a fresh password"))
    power_loss()
    start([])

    is_changed = try_password("ann", "a fresh password").status() == 200
    if changed.end is :status(200) { expect is_changed }
    expect try_password("ann", "ann password").status() == if is_changed { 401 } else { 200 }
    for earlier in [ann, second] {
      expect earlier.post("/logout", "").status() == if is_changed { 401 } else { 204 }
    }
  })
}

test "a login that races with a new password doesn't outlast it" with scenarios {
  with_example((Example { ann, .. }) => {
    (changed, raced) = simulate(only: [], () => {
      tasks.all(
        () => post_password(ann, "another password", "a fresh password"),
        () => try_password("ann", "another password"),
      )
    })

    expect changed.status() == 200
    late = if raced.status() == 200 {
      as_user("ann").with_login(raced).get("/dishes")
    } else {
      raced
    }

    expect late.status() == 401
  })
}

test "when the owner and a thief change the password at once, only one gets in" with scenarios {
  with_server(() => {
    tries = [(sign_up("ann"), "the owner's choice"), (scenes.log_in("ann"), "the thief's choice")]
    replies = simulate(only: [], () => {
      tasks.map(tries, ((client, password)) => post_password(client, "ann password", password))
    })

    expect replies.count(reply => reply.status() == 200) == 1
    for i, (client, password) in tries {
      expect client.get("/dishes").status() == 401
      expect try_password("ann", password).status()
        == if replies[i].status() == 200 { 200 } else { 401 }
    }
  })
}
