// Fills a case on the built server with index entries that have the longest titles and stamps.
// slow/full_cases.stet tries the other shapes.
import exec
import ./support/built
import ./support/filling { Shape }

fn main() {
  server = built.start()
  shape = Shape { kind: :indexed, series_size: 64, label_size: 500 }

  // Each delivery has 5.7 MB of series and titles.
  if filling.fill_case(built.join(), shape) != 5 { panic("the case doesn't hold 32 MB of them") }

  _ = exec.stop(server, :kill, 0s)
}
