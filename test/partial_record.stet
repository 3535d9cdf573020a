// Records an emergency whose list of exposures is too long to save. Once Ada is called out for a
// week, the only cover is twelve short spells a day, which leaves about 840,000 gaps.
import exec
import ./client { Emergency, start }
import ./long_ids { close, long, send_ada }

fn main() {
  var server = start()
  api = long_ids.set_up(promise: 30, hours: List.filled_by(12, i => 2 * i))
  emergency = send_ada(api, "f0", 10_080)
  if not emergency.exposed_is_partial { panic("a part of the list is said to be all of it") }

  named = Set.of(emergency.exposed.map(gap => (gap.factory, gap.model)))
  if emergency.exposed.size != 9_990
      or named.size != 9_990
      or emergency.exposed.any(gap => gap.factory == long("f0")) {
    panic("it doesn't have one exposure for each model of each other factory")
  }

  _ = exec.stop(server, :kill, 0s)
  server = start()
  if api.get_json<Emergency>("/emergencies/{emergency.id}") != emergency { panic("it was lost") }
  close(api, emergency)
  if exec.stop(server, :term, 10s) is not :exited(0) { panic("the server didn't stop cleanly") }
}
