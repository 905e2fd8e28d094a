import keys
import server/scenarios { anonymous }
import ./scene { admin, named, refusal, test_keys, with_server }

with scenarios, Keys, keys.KeyChecks = test_keys()

test "a subsidiary's name is taken once, however it's typed" {
  with_server(() => {
    expect anonymous().post("/subsidiaries", named("한 Mobile")).status() == 401
    expect admin().post("/subsidiaries", named("한 Mobile")).status() == 201
    for same in [" 한 MOBILE ", "\u{1112}\u{1161}\u{11AB} Mobile"] {
      expect refusal(admin().post("/subsidiaries", named(same))) == "409 name_taken"
    }

    for bad in ["", " ", "a\nb", "a\u{0}"] {
      expect admin().post("/subsidiaries", named(bad)).status() == 400
    }
  })
}
