// Records and closes an emergency with a very long list of exposures. Once Ada is called out for a
// week, the only cover is five short spells a day.
import exec
import ./company { start }
import ./long_ids { close, send_ada }

fn main() {
  server = start()
  api = long_ids.set_up(promise: 120, hours: [1, 6, 11, 16, 21])
  emergency = send_ada(api, "f0", 10_080)
  if emergency.exposed.size < 340_000 { panic("the gaps between the spells aren't listed") }
  if emergency.exposed_is_partial { panic("the whole list is said to be a part") }
  close(api, emergency)
  if exec.stop(server, :term, 10s) is not :exited(0) { panic("the server didn't stop cleanly") }
}
