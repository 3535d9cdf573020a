// Records and closes emergencies with very long lists of exposures. Once Ada is called out for a
// week, the only cover is five short spells a day.
import exec
import ./client { start }
import ./long_ids { close, send_ada }

fn main() {
  server = start()
  api = long_ids.set_up(promise: 120, hours: [1, 6, 11, 16, 21])

  // The third goes ahead of the second, and their two lists are too long for one change.
  queue = [("f0", 60), ("f1", 10_080), ("f0", 10_080)].map(((factory, repair)) => {
    send_ada(api, factory, repair)
  })

  for emergency in queue[1..] {
    if emergency.exposed.size < 340_000 { panic("the gaps between the spells aren't listed") }
    if emergency.exposed_is_partial { panic("the whole list is said to be a part") }
  }

  for at in [2, 0, 1] { close(api, queue[at]) }
  if exec.stop(server, :term, 10s) is not :exited(0) { panic("the server didn't stop cleanly") }
}
