import keys
import server/scenarios { anonymous }
import ./scene { admin, named, new_product, refusal, test_keys, with_server }

with scenarios, Keys, keys.KeyChecks = test_keys()

test "a subsidiary's name is taken once, however it's typed" {
  with_server(() => {
    expect anonymous().post("/subsidiaries", named("한 Mobile")).status() == 401
    expect admin().post("/subsidiaries", named("한 Mobile")).status() == 201
    for same in [" 한 MOBILE ", "\u{1112}\u{1161}\u{11AB} Mobile"] {
      expect refusal(admin().post("/subsidiaries", named(same))) == "409 name_taken"
    }

    for bad in ["", " ", "a\nb", "a\u{0}"] {
      expect admin().post("/subsidiaries", named(bad)).status() == 400
    }
  })
}

test "a product's editions are listed by rank, and each has its own name and rank" {
  with_server(() => {
    _ = new_product("Database", ["2019", "2022"])
    expect refusal(admin().post("/products", named("database"))) == "409 name_taken"

    editions = "/products/1/editions"
    for taken in [`{"name":"2019","rank":7}`, `{"name":"2025","rank":1}`] {
      expect refusal(admin().post(editions, taken)) == "409 edition_taken"
    }

    expect admin().post("/products/2/editions", `{"name":"2016","rank":-1}`).status() == 404
    expect admin().post(editions, `{"name":"2016","rank":-1}`).status() == 201
    expect admin().get(editions).text_at("items.0.name") == "2016"
    expect admin().get("/products").text_at("items.0.name") == "Database"
  })
}

test "a product may be per core, with both of its numbers" {
  with_server(() => {
    for terms in [
      `{"cores_per_unit":2}`,
      `{"minimum_cores":4}`,
      `{"cores_per_unit":0,"minimum_cores":4}`,
      `{"cores_per_unit":2,"minimum_cores":1025}`,
      `{"cores_per_unit":2.5,"minimum_cores":4}`,
    ] {
      expect admin().post("/products", `{"name":"D","per_core":` + terms + "}").status() == 400
    }

    _ = admin()
      .post("/products", `{"name":"D","per_core":{"cores_per_unit":1,"minimum_cores":1024}}`)
    _ = admin().post("/products", named("Q"))
    expect admin().get("/products").json_at("items")
      == `[{"id":1,"name":"D","per_core":{"cores_per_unit":1,"minimum_cores":1024}},`
        + `{"id":2,"name":"Q"}]`
  })
}
