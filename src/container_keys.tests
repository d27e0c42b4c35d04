import tasks
import server/scenarios {
  Reply, as_user, checkpoint, count_writes_containing, set_disk_fault, wait,
}
import ./scenes { container, hourly, planner, upload, with_server }

with scenarios

// A caller who is known but isn't a planner gets 403, and an unknown one gets 401.
test "a container's key works until it's replaced or revoked, and never as a planner's" {
  with_server(() => {
    key_path = "/containers/ABCU0000001/key"
    first = container("ABCU0000001")
    expect first.post(key_path, "").status() == 403

    second = container("ABCU0000001")
    expect first.delete(key_path).status() == 401 and second.delete(key_path).status() == 403

    expect planner().delete(key_path).status() == 204
    expect second.delete(key_path).status() == 401 and planner().delete(key_path).status() == 404
  })
}

test "a key is neither saved nor logged" {
  with_server(() => {
    since = checkpoint()
    issued =
      planner().with_header("idempotency-key", "first").post("/containers/ABCU0000001/key", "")
    sender = as_user("ABCU0000001").with_login(issued, token_at: "key")
    expect upload(sender, hourly(-1, -1, 0)).status() == 200
    expect sender.get("/orders").status() == 403

    key = issued.text_at("key")
    expect count_writes_containing(key) == 0 and since.places_reached(key).is_empty()
    expect count_writes_containing(sender.name) > 0 and since.was_logged(sender.name)
  })
}

type KeyChange = revoked | replaced | another_revoked

fn change_key(change: KeyChange) -> Reply {
  match change {
    :revoked => planner().delete("/containers/ABCU0000001/key")
    :replaced => planner().post("/containers/ABCU0000001/key", "")
    :another_revoked => planner().delete("/containers/ABCU0000002/key")
  }
}

fn stored_count() -> Int {
  planner().get("/containers/ABCU0000001/readings/2027-03-01").int_at("readings.size")
}

test "an upload is refused if its key ends while its body is arriving" {
  change = each(KeyChange.all)
  with_server(() => {
    sender = container("ABCU0000001").with_slow_body(10s)
    _ = container("ABCU0000002")
    (reply, _) = tasks.all(
      () => upload(sender, hourly(-1, -1, 0)),
      () => {
        wait(5s)
        change_key(change)
      },
    )

    expect (reply.status(), stored_count())
      == if change is :another_revoked { (200, 2) } else { (401, 0) }
  })
}

// Sign-in only sees what has reached the disk, so it lets this upload in, and it's left to
// `State.check_caller` to stop it.
test "an upload is refused if it signs in while the end of its key is being saved" {
  change = each(KeyChange.all)
  with_server(() => {
    sender = container("ABCU0000001")
    _ = container("ABCU0000002")
    set_disk_fault(:slow(2s))
    (_, reply) = tasks.all(
      () => change_key(change),
      () => {
        wait(1s)
        upload(sender, hourly(-1, -1, 0))
      },
    )

    if change is :another_revoked {
      expect reply.status() == 200 and stored_count() == 2
    } else {
      expect reply.status() == 401 and reply.text_at("error") == "key_revoked"
      expect stored_count() == 0
    }
  })
}
