// What's refused while the disk is full, and what goes on working.
import server/scenarios { set_disk_fault, wait }
import ./clinic {
  answer, arrive, call_next, call_to, current_order, hire, id_of, issue_key, leave, log_in, miss,
  move_to, rate, screen_with, start_with_admin, try_login, undo, with_server,
}

with scenarios

test "on a full disk changes are refused, a check-in takes no number, and the order is still shown" {
  with_server(() => {
    nurse = log_in("admin")
    _ = arrive(nurse, 2)
    set_disk_fault(:full)
    expect arrive(nurse, 5).status() == 507 and current_order(nurse) == [1]
    for refused in [
      rate(nurse, 1, 5),
      move_to(nurse, 1, "A"),
      call_next(nurse, "A"),
      leave(nurse, 1),
      try_login("admin"),
    ] {
      expect refused.status() == 507
    }

    set_disk_fault(:ok)
    wait(1m)
    expect arrive(nurse, 3).int_at("number") == 2 and current_order(nurse) == [2, 1]
  })
}

test "on a full disk no call ends and nobody is shut out, until it has room again" {
  with_server(() => {
    (admin_id, ann_id, key) = (id_of("admin"), hire("ann"), issue_key("lobby"))
    start_with_admin("max")
    (admin, ann, max) = (log_in("admin"), log_in("ann"), log_in("max"))
    _ = arrive(ann, 3)
    _ = call_to(ann, 1, "A")

    set_disk_fault(:full)
    for refused in [
      answer(ann, 1),
      miss(ann, 1),
      max.delete("/admins/{admin_id}"),
      max.delete("/nurses/{ann_id}"),
      max.delete("/screen-keys/{key.text_at("id")}"),
    ] {
      expect refused.status() == 507
    }

    for reader in [admin, ann, screen_with(key)] {
      expect reader.get("/screen").body == `{"waiting":[],"called":[1]}`
    }

    set_disk_fault(:ok)
    wait(1m)
    expect miss(ann, 1).status() == 200 and ann.get("/queue").int_at("waiting.0.missed_calls") == 1
    expect max.delete("/admins/{admin_id}").status() == 204 and admin.get("/screen").status() == 401
  })
}

test "an undo that a full disk refused can be tried again" {
  with_server(() => {
    nurse = log_in("admin")
    given = arrive(nurse, 2)
    _ = leave(nurse, 1)
    set_disk_fault(:full)
    expect undo(nurse, 1).status() == 507 and current_order(nurse).is_empty()
    set_disk_fault(:ok)
    wait(1m)
    expect undo(nurse, 1).body == given.body
  })
}
