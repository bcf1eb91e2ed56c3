// The routes for stations and their dishes. A station exists once it has a dish.
import json { Json }
import server/http { Request, Response, SignedIn, Staff }
import server/verbs { Verbs }
import ./access
import ./conflicts
import ./network { Dish, DishId, Name, TurningSeconds }
import ./paging { PageQuery }
import ./refusals
import ./state { database }

pub fn add_routes(edit router: http.Router<Text>) {
  router.read("GET /dishes", list_dishes)
  router.write("PUT /stations/:station/dishes/:dish", save_dish)
}

data DishBody is Json { turning_seconds: TurningSeconds }
data DishView is Json { station: Text, dish: Text, turning_seconds: Int }

data DishPage { dishes: List<DishView>, next: Text? }
DishPage is Json { writes_null = true }

fn list_dishes(caller: SignedIn<Text>, request: Request, query: PageQuery) -> DishPage {
  database.read(request, state => {
    access.check_sees_network(state, caller.id, caller.role)
    page = state.dishes.all().page(query.cursor, query.limit, (id, dish) => {
      DishView { station: id.station, dish: id.name, turning_seconds: dish.turning_seconds }
    })

    DishPage { dishes: page.items, next: page.next }
  })
}

fn save_dish(
  caller: Staff<Text>,
  request: Request,
  station: Name,
  dish: Name,
  body: DishBody,
) -> Response {
  database.write(request, caller, (state, tx) => {
    id = DishId { station, name: dish }
    supplied = Dish { turning_seconds: body.turning_seconds }
    is_slower = supplied.is_slower_than(state.dishes.get(id))
    state.dishes.put(id, supplied)

    affected = conflicts.crowded(state, id, is_slower, tx.now.seconds())
    if not affected.is_empty() { return refusals.advise_release(affected) }
    http.json_of(200, DishView { station, dish, turning_seconds: body.turning_seconds })
  })
}
