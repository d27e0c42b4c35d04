import server/scenarios { anonymous, kill, start }
import ./scenes { hour, planner, put_voyage, with_server }

with scenarios

test "a voyage survives a crash, and can be replaced" {
  with_server(() => {
    expect put_voyage("CF12", hour(100)).status() == 201
    kill()
    start([])
    expect planner().get("/voyages/CF12").text_at("arrives_at") == "{hour(100)}"
    delayed = put_voyage("CF12", hour(120))
    expect delayed.status() == 200 and delayed.text_at("arrives_at") == "2027-03-06T09:00:00.000Z"
  })
}

test "a voyage needs a planner and a plausible arrival" {
  with_server(() => {
    voyage = `{"vessel":"Cape Flora","port":"USPHL","arrives_at":"9999-12-31T00:00:00Z"}`
    expect anonymous().put("/voyages/CF12", voyage).status() == 401
    refused = planner().put("/voyages/CF12", voyage)
    expect refused.status() == 400 and refused.text_at("field") == "arrives_at"
  })
}
