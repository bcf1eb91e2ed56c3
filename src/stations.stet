// The routes for stations and their dishes. A station exists once it has a dish.
import json { Json }
import server/http { Request, Response, Staff }
import server/verbs { Verbs }
import ./network { Dish, DishId, Name, TurningSeconds }
import ./state { database }

pub fn add_routes(edit router: http.Router<Text>) {
  router.write("PUT /stations/:station/dishes/:dish", save_dish)
}

data DishBody is Json { turning_seconds: TurningSeconds }
data DishView is Json { station: Text, dish: Text, turning_seconds: Int }

fn save_dish(
  caller: Staff<Text>,
  request: Request,
  station: Name,
  dish: Name,
  body: DishBody,
) -> Response {
  database.write(request, caller, (state, _) => {
    id = DishId { station, name: dish }
    state.dishes.put(id, Dish { turning_seconds: body.turning_seconds })
    http.json_of(200, DishView { station, dish, turning_seconds: body.turning_seconds })
  })
}
