// What the tests of the routes share. They run the real server on a simulated network and disk.
import server/scenarios { TestClient, anonymous, as_user }
import ./main

pub fn with_server(scene: fn()) { scenarios.run(main.main, scene) }

pub fn sign_up(name: Str) -> TestClient {
  as_user(name).with_login(anonymous().post("/join", "name={name}&password={name}+password", :form))
}

// A white grid of 6 by 3, with 100 cards each of white, red and blue.
pub const derby = `{"title":"Derby","width":6,"height":3,"background":"W","palette":{`
  + `"W":{"name":"white","stock":100},"R":{"name":"red","stock":100},"B":{"name":"blue","stock":100}}}`
