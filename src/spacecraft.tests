import server/scenarios { TestClient, anonymous, as_user, start }
import ./scenes {
  add_mission, book_hour_at, Example, log_in, sign_up, try_joining, with_example, with_server,
}

test "a spacecraft is shown to its current planners and the scheduler" with scenarios {
  with_server(() => {
    (scheduler, ann, bo) = (log_in("scheduler"), sign_up("ann"), sign_up("bo"))
    expect scheduler.get("/spacecraft/juno").status() == 404

    add_mission(scheduler, "juno", ["ann", "ann"])
    expect ann.get("/spacecraft/juno").body == `{"spacecraft":"juno","planners":["ann"]}`
    expect scheduler.get("/spacecraft/juno").status() == 200
    expect bo.get("/spacecraft/juno").status() == 404
    expect bo.put("/spacecraft/juno/planners/bo", "").status() == 403

    expect scheduler.delete("/spacecraft/juno/planners/ann").status() == 204
    expect ann.get("/spacecraft/juno").status() == 404
  })
}

test "a planner needs an account and a spacecraft" with scenarios {
  with_server(() => {
    (scheduler, _) = (log_in("scheduler"), sign_up("ann"))
    add_mission(scheduler, "juno", [])
    expect scheduler.put("/spacecraft/juno/planners/bo", "").status() == 404
    expect scheduler.put("/spacecraft/lucy/planners/ann", "").status() == 404
    expect scheduler.delete("/spacecraft/juno/planners/ann").status() == 404
  })
}

test "an account that's named by an email address can be appointed and dismissed" with scenarios {
  with_example((Example { scheduler, .. }) => {
    (mission, other_ann) = ("/spacecraft/new-horizons", sign_up("ann@example.com"))
    for name in ["ann@example.com", "ANN%40example.com"] {
      expect scheduler.put("{mission}/planners/{name}", "").status() == 204
    }

    expect scheduler.get(mission).json_at("planners") == `["ann","ann@example.com"]`
    expect book_hour_at(other_ann, 4).status() == 201

    expect scheduler.delete("{mission}/planners/ann@example.com").status() == 204
    expect book_hour_at(other_ann, 5).status() == 404
    expect scheduler.get(mission).json_at("planners") == `["ann"]`
    expect scheduler.put("{mission}/planners/nobody@example.com", "").status() == 404
  })
}

test "a name either can't join, or can be appointed and dismissed in any case" with scenarios {
  with_server(() => {
    scheduler = log_in("scheduler")
    add_mission(scheduler, "juno", [])

    // No path could name these.
    for name in [".", "..", "a/b", "a/b@example.com"] {
      expect try_joining(name, "another password").status() == 400
    }

    for name in ["Bo@JPL", "bo+x@é.example", "@bo", "Bo Großé", "a%2Fb", "a?b#c", `a\b`, "..."] {
      joined = as_user("joined").with_login(try_joining(name, "another password"))
      path = "/spacecraft/juno/planners/{name.upper_ascii().replace("é", "É").percent_encode()}"
      expect scheduler.put(path, "").status() == 204
      expect joined.get("/spacecraft/juno").text_at("planners.0") == name
      expect scheduler.delete(path).status() == 204
      expect joined.get("/spacecraft/juno").status() == 404
    }
  })
}

test "a new scheduler finds the spacecraft that a thief added, and dismisses its planner"
    with scenarios {
  with_example((Example { scheduler, .. }) => {
    eve = sign_up("eve")
    add_mission(scheduler, "x7q", ["eve"])
    add_mission(scheduler, "juno", [])
    start(["SCHEDULER_NAME=relief", "SCHEDULER_PASSWORD=relief password", "SHUT_OUT=scheduler"])

    relief = log_in("relief")
    expect relief.get("/spacecraft").body
      == `{"spacecraft":[{"spacecraft":"juno","planners":[]},`
        + `{"spacecraft":"new-horizons","planners":["ann"]},`
        + `{"spacecraft":"x7q","planners":["eve"]}],"next":null}`

    expect relief.delete("/spacecraft/x7q/planners/eve").status() == 204
    expect relief.get("/spacecraft").json_at("spacecraft.2") == `{"spacecraft":"x7q","planners":[]}`
    expect eve.get("/stations/madrid/schedule").status() == 403
  })
}

test "only the scheduler can list the spacecraft, a page at a time" with scenarios {
  with_example((Example { scheduler, ann, .. }) => {
    for name in ["x7q", "juno"] { add_mission(scheduler, name, []) }
    first = scheduler.get("/spacecraft?limit=2")
    expect first.int_at("spacecraft.size") == 2
    expect first.text_at("spacecraft.0.spacecraft") == "juno"
    expect first.text_at("spacecraft.1.spacecraft") == "new-horizons"
    expect scheduler.get("/spacecraft?limit=2&cursor={first.text_at("next")}").body
      == `{"spacecraft":[{"spacecraft":"x7q","planners":[]}],"next":null}`
    for limit in [0, 1_001] {
      expect scheduler.get("/spacecraft?limit={limit}").status() == 400
    }

    for client in [ann, sign_up("bo")] { expect client.get("/spacecraft").status() == 403 }
    expect anonymous().get("/spacecraft").status() == 401
  })
}

// ## Finding whoever has access

// Some begin with others, and their order by bytes isn't a dictionary's.
const alike_names: [Str; 6] = ["a", "a-b", "a10", "a9", "a_b", "ab"]

type Craft = Int where 0 <= it < 6
type Person = ann | bo | eve
type SmallPage = Int where 1 <= it <= 3
type Appointments = List<(Craft, Person?)> where it.size <= 10

fn read_all_pages(scheduler: TestClient, limit: Int) -> List<SpacecraftView> {
  var listed = List<SpacecraftView>(), cursor = ""
  loop {
    page = scheduler.get("/spacecraft?limit={limit}&cursor={cursor}")
    listed.append(json.decode<List<SpacecraftView>>(page.json_at("spacecraft")))
    if page.json_at("next") == "null" { return listed }
    cursor = page.text_at("next")
  }
}

test "whoever was appointed to whatever, a scheduler who knows no names can end their access" (
  appointments: Appointments,
  limit: SmallPage,
) with scenarios {
  with_server(() => {
    (scheduler, people) = (log_in("scheduler"), Person.all.map(person => sign_up(person.name)))
    var added = Set<Text>()
    for (craft, planner) in appointments {
      add_mission(scheduler, alike_names[craft], [])
      if planner is some(person) { add_mission(scheduler, alike_names[craft], [person.name]) }
      added.add(alike_names[craft])
    }

    listed = read_all_pages(scheduler, limit)
    expect listed.map(view => view.spacecraft) == added.keys().sorted()
    for view in listed {
      path = "/spacecraft/{view.spacecraft}"
      expect scheduler.get(path).body == json.encode(view)
      for name in view.planners {
        expect scheduler.delete("{path}/planners/{name}").status() == 204
      }
    }

    for person in people { expect person.get("/dishes").status() == 403 }
  })
}
