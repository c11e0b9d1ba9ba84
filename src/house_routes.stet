// The routes that register houses and show them.
import error
import json { Json }
import server/http { Created, Reply, Request, Response, Staff }
import server/private_rows { Private }
import server/verbs { Verbs }
import ./house { Budget, House, Name }
import ./state { database }

pub fn add_routes(edit router: http.Router<Text>) { router.write("POST /houses", register) }

data NewHouse is Json { owner_id: Text, address: Name, daily_budget_wh: Budget }
data Added is Json { id: Text }

fn register(registrar: Staff<Text>, request: Request, new: NewHouse) -> Response {
  database.write(request, registrar, (state, tx) => {
    owner = error.check_field("owner_id", tx.members.get(new.owner_id), "isn't a member's id")
    id = tx.new_id()
    state.houses.insert(id, Private(owner.id, House(new.address, new.daily_budget_wh)))
    Created(Added { id }).respond()
  })
}
