import keys
import server/scenarios
import ./scenes { add_person, admin, test_keys, with_server }

with scenarios
with Keys, keys.KeyChecks = test_keys()

test "only staff hand out tokens, and a new token ends the last one" {
  with_server(() => {
    ann = add_person("ann")
    expect ann.client.post("/accounts/{ann.id}/token", "").status() == 403
    expect admin().post("/accounts/{ann.id}/token", "").status() == 201
    expect ann.client.post("/accounts/{ann.id}/token", "").status() == 401
  })
}
