// Roles, and members who leave or are removed.
import tasks
import server/scenarios { anonymous, becomes_true, kill, start, wait }
import /src/samples { point, second }
import ./steps {
  add_straying, complain, complain_often, expect_refusal, hire, hire_parties, id_of, log_in,
  member_id, sign_up, take_case, with_server,
}

test "only an admin gives a role" with scenarios {
  with_server(() => {
    (admin, ann) = (log_in("admin"), sign_up("ann"))
    path = "/roles/{ann.id}"
    expect anonymous().put(path, `{"role":"panel"}`).status() == 401
    expect ann.client.put(path, `{"role":"panel"}`).status() == 403
    expect admin.put("/roles/nobody", `{"role":"panel"}`).status() == 404
    expect admin.put(path, `{"role":"airline"}`).status() == 400
    expect admin.put(path, `{"role":"airline","airline":"abc"}`).status() == 400
    expect ann.client.get("/me/role").text_at("role") == "resident"
    expect admin.put(path, `{"role":"airline","airline":"ABC"}`).status() == 200
    expect ann.client.get("/me/role").text_at("airline") == "ABC"
  })
}

test "a known resident can read no more than a resident, and has the same daily limit"
    with scenarios {
  set_time_limit(5m)
  with_server(() => {
    (ann, kim) = (sign_up("ann").client, hire("kim", :known_resident))
    expect kim.get("/me/role").text_at("role") == "known_resident"
    parties = hire_parties()
    flight = take_case(parties, add_straying(parties.officer), :opened).trim_suffix("/case")
    for path in ["/flights", flight, "{flight}/track", "{flight}/case", "/cases", "/complaints"] {
      expect kim.get(path).status() == 403
    }

    for resident in [ann, kim] { complain_often(resident, 500) }
    expect kim.get("/complaints/{ann.get("/me/complaints").text_at("items.0.id")}").status() == 404
    refused = complain(kim, second(100), point(0, 0))
    expect refused.status() == 409 and refused.body == complain(ann, second(100), point(0, 0)).body
  })
}

test "a resident who leaves takes their complaints with them" with scenarios {
  with_server(() => {
    (ann, bo, officer) = (sign_up("ann").client, sign_up("bo").client, hire("officer", :officer))
    _ = complain(ann, second(100), point(0, 0))
    kept = id_of(complain(bo, second(100), point(0, 0)))
    expect ann.delete("/me").status() == 204

    // A background task deletes them, just after the reply.
    expect becomes_true(2s, () => officer.get("/complaints").int_at("items.size") == 1)
    expect officer.get("/complaints").text_at("items.0.id") == kept
  })
}

test "a resident who leaves takes more than one batch with them, even after a crash"
    with scenarios {
  set_time_limit(5m)
  with_server(() => {
    (ann, officer) = (sign_up("ann").client, hire("officer", :officer))
    for count in [500, 500, 1] {
      complain_often(ann, count)
      wait(25h)
    }

    expect ann.call("DELETE", "/me", `{"password":"ann secret phrase"}`).status() == 204
    kill()
    start([])
    expect becomes_true(1m, () => officer.get("/complaints").int_at("items.size") == 0)
  })
}

test "only the admin removes a member, and only one with no role" with scenarios {
  with_server(() => {
    (admin, ann) = (log_in("admin"), sign_up("ann"))
    path = "/members/{ann.id}"
    expect anonymous().delete(path).status() == 401 and ann.client.delete(path).status() == 403
    expect admin.delete("/members/nobody").status() == 404

    _ = (hire_parties(), hire("kim", :known_resident))
    for name in ["kim", "officer", "pilot", "tower", "panel", "admin"] {
      refused = admin.delete("/members/{member_id(name)}")
      expect_refusal(refused, 409, "has_role")
      expect log_in(name).delete(path).status() == if name == "admin" { 204 } else { 403 }
    }

    expect admin.delete(path).status() == 404
  })
}

test "a member who's removed as they complain, or as they're given a role, leaves nothing behind"
    with scenarios {
  with_server(() => {
    (admin, officer, ann) = (log_in("admin"), hire("officer", :officer), sign_up("ann"))
    statuses = simulate(only: [], () => tasks.map_index(3, i => match i {
      0 => admin.delete("/members/{ann.id}").status()
      1 => admin.put("/roles/{ann.id}", `{"role":"known_resident"}`).status()
      else => complain(ann.client, second(100), point(0, 0)).status()
    }))

    is_removed = statuses[0] == 204
    expect statuses[..2] == if is_removed { [204, 404] } else { [409, 200] }
    wait(2s)
    expect officer.get("/complaints").int_at("items.size") == if is_removed { 0 } else { 1 }
  })
}
