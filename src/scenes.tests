// How a scene begins. Each runs the real server on a simulated network, disk and clock.
import server/scenarios { TestClient }
import ./clients { found_team, sign_up }
import ./main

pub fn with_server(scene: fn()) { scenarios.run(main.main, scene) }

// Plays a scene with Ann, and the path of a team that she leads.
pub fn with_team(scene: fn(TestClient, Str)) {
  with_server(() => {
    ann = sign_up("ann")
    scene(ann, found_team(ann))
  })
}
