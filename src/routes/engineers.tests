import server/scenarios
import ../scenes { log_in, with_server }

const ada = """
  \{"base":"ulm","models":["tx5"],"zone":"Europe/Berlin",
  "duty":[\{"days":["mon"],"from":"08:00","until":"17:00"}],
  "leave":[\{"from":"2027-03-08T00:00:00+01:00","until":"2027-03-13T00:00:00+01:00"}]}
  """

test "an engineer is stored, and one with a bad zone, shift or leave isn't" with scenarios {
  with_server(() => {
    desk = log_in()
    for (good, bad) in [
      ("Berlin", "Ulm"),
      ("17:00", "17:00:30"),
      ("03-13", "03-08"),
      ("2027", "9999"),
    ] {
      expect desk.put("/engineers/ada", ada.replace(good, bad)).status() == 400
    }

    expect desk.get("/engineers").int_at("engineers.size") == 0
    expect desk.put("/engineers/ada", ada).status() == 204
    expect desk.get("/engineers").text_at("engineers.0.leave.0.from") == "2027-03-07T23:00:00Z"
  })
}
