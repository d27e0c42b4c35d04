import server/scenarios
import ./scenes { container, planner, with_server }

with scenarios

// A caller who is known but isn't a planner gets 403, and an unknown one gets 401.
test "a container's key works until it's replaced or revoked, and never as a planner's" {
  with_server(() => {
    key_path = "/containers/ABCU0000001/key"
    first = container("ABCU0000001")
    expect first.post(key_path, "").status() == 403

    second = container("ABCU0000001")
    expect first.delete(key_path).status() == 401 and second.delete(key_path).status() == 403

    expect planner().delete(key_path).status() == 204
    expect second.delete(key_path).status() == 401 and planner().delete(key_path).status() == 404
  })
}
