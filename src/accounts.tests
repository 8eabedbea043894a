// Scenes in which members sign in and out.
import server/scenarios
import ./clients { sign_up }
import ./scenes { with_server }

with scenarios

test "a session lasts from logging in to logging out" {
  with_server(() => {
    _ = sign_up("ann")
    ann = clients.log_in("ann")
    expect ann.get("/teams").status() == 200
    expect ann.post("/logout", "").status() == 204
    expect ann.get("/teams").status() == 401
  })
}
