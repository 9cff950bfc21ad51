// Signing up, logging in and out, and which names a member may have.
import server/scenarios { anonymous, as_user, start }
import ../main { with_old_sign_up, with_server }
import ../samples { lower_hole }
import ./steps { add_person, join, new_carton, send, sign_up }

with scenarios

test "an email address is refused as a name, since it couldn't be put on a carton" {
  with_server(() => {
    refused = join("sam@plant.example")
    expect refused.status() == 400 and refused.text_at("error") == "bad_name"

    login = "name=sam@plant.example&password=sam@plant.example+password"
    expect anonymous().post("/login", login, :form).status() == 401
  })
}

test "a designer who's named by an email address can be removed" {
  with_old_sign_up(() => {
    eve = sign_up("eve@plant.example")
    start(["VERSION=new"])

    carton = new_carton(eve)
    ann = add_person(eve, carton, "ann", "designer")
    expect ann.delete("{carton}/people/eve@plant.example").status() == 204
    expect eve.get(carton).status() == 404

    // The address may not be hers, so it can't put her on a carton.
    expect ann.put("{carton}/people/eve@plant.example", `{"role":"sales"}`).status() == 404
  })
}

// Parts of a member's name, which may mean something in a path, a form or an email address.
const name_parts: List<Text> = [
  "Eve", "@", "plant.example", "é", " ", "+", "%41", "?", "/", ".", "#",
]

type NamePart = Int where 0 <= it < name_parts.size
type NameParts = List<NamePart> where it.size <= 3

test "anyone who can sign up can be given access, and lose it" (parts: NameParts) {
  name = "x" + parts.map(part => name_parts[part]).join("")
  with_server(() => {
    joined = join(name)
    if joined.status() == 400 and joined.text_at("error") == "bad_name" {
      expect name.contains("@") or name.contains("/") or name.ends_with(" ")
      return
    }

    person = as_user("person").with_login(joined)
    carton = new_carton(person)
    ann = add_person(person, carton, "ann", "designer")
    seat = "{carton}/people/{name.percent_encode()}"
    expect ann.put(seat, `{"role":"sales"}`).status() == 200
    expect send(person, carton, 1, lower_hole).status() == 403
    expect ann.delete(seat).status() == 204
    expect person.get(carton).status() == 404

    expect ann.put(seat, `{"role":"designer"}`).status() == 200
    expect send(person, carton, 1, lower_hole).status() == 200
    expect person.delete(seat).status() == 204
  })
}

test "logging out ends just that token, and the health check needs none" {
  with_server(() => {
    ann = sign_up("ann")
    carton = new_carton(ann)
    again = as_user("ann again")
      .with_login(anonymous().post("/login", "name=ann&password=ann+password", :form))
    expect again.post("/logout", "").status() == 204
    expect again.get(carton).status() == 401 and ann.get(carton).status() == 200
    expect anonymous().get("/healthz").status() == 200
  })
}
