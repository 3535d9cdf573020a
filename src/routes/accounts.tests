import server/scenarios { anonymous }
import ../scenes { add_coordinator, with_server }

test "only an admin adds and removes coordinators" with scenarios {
  with_server(() => {
    admin = scenes.log_in()
    id = add_coordinator(admin, "cleo").text_at("id")
    cleo = scenes.log_in("cleo")
    expect cleo.get("/factories").status() == 200
    expect add_coordinator(cleo, "dora").status() == 403
    expect cleo.delete("/coordinators/{id}").status() == 403
    expect admin.get("/coordinators").int_at("coordinators.size") == 2

    expect admin.delete("/coordinators/{id}").status() == 204
    expect cleo.get("/factories").status() == 401
    own_id = admin.get("/coordinators").text_at("coordinators.0.id")
    expect admin.delete("/coordinators/{own_id}").status() == 409
  })
}

test "a coordinator replaces the password that they were given" with scenarios {
  with_server(() => {
    _ = add_coordinator(scenes.log_in(), "cleo")
    change = `{"old_password":"cleo password","new_password":"only I know this"}`
    expect scenes.log_in("cleo").post("/password", change).status() == 200
    expect anonymous().post("/login", "name=cleo&password=only+I+know+this", :form).status() == 200
    expect anonymous().post("/login", "name=cleo&password=cleo+password", :form).status() == 401
  })
}
