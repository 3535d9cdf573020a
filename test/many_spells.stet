// Records an emergency with about 12 million gaps, which would take minutes to work out in full.
// Once Ada is called out for a week, six colleagues each give cover for 28 single minutes a day.
import exec
import ./client { daily, start }
import ./long_ids { close, send_ada }

fn main() {
  server = start()
  api = long_ids.set_up(promise: 1, hours: [])
  for colleague in 0..6 {
    starts = List.filled_by(28, spell => 51 * spell + 8 * colleague)
    long_ids.add_engineer(api, "e{colleague}", starts.map(from => daily(from, from + 1)))
  }

  emergency = send_ada(api, "f0", 10_080)
  if emergency.exposed.size != 9_990 { panic("a factory or a model is left out") }
  close(api, emergency)
  if exec.stop(server, :term, 10s) is not :exited(0) { panic("the server didn't stop cleanly") }
}
