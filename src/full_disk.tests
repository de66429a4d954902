// What's refused while the disk is full, and what goes on working.
import server/scenarios { set_disk_fault, wait }
import ./clinic {
  answer, arrive, call_to, hire, id_of, issue_key, log_in, miss, screen_with, start_with_admin,
  with_server,
}

with scenarios

test "on a full disk no call ends and nobody is shut out, until it has room again" {
  with_server(() => {
    (admin_id, ann_id, key) = (id_of("admin"), hire("ann"), issue_key("lobby"))
    start_with_admin("max")
    (admin, ann, max) = (log_in("admin"), log_in("ann"), log_in("max"))
    _ = arrive(ann, 3)
    _ = call_to(ann, 1, "A")

    set_disk_fault(:full)
    for refused in [
      answer(ann, 1),
      miss(ann, 1),
      max.delete("/admins/{admin_id}"),
      max.delete("/nurses/{ann_id}"),
      max.delete("/screen-keys/{key.text_at("id")}"),
    ] {
      expect refused.status() == 507
    }

    for reader in [admin, ann, screen_with(key)] {
      expect reader.get("/screen").body == `{"waiting":[],"called":[1]}`
    }

    set_disk_fault(:ok)
    wait(1m)
    expect miss(ann, 1).status() == 200 and ann.get("/queue").int_at("waiting.0.missed_calls") == 1
    expect max.delete("/admins/{admin_id}").status() == 204 and admin.get("/screen").status() == 401
  })
}
