// Fills a case with each kind of entry, at sizes that reach one of its quotas or both, and checks
// that it's still usable. This takes a few minutes. After `stet build`, run:
//
//     PROGRAM=$PWD/tmp/main DATA=tmp/full PORT=8099 URL=http://127.0.0.1:8099 \
//       stet run slow/full_cases.stet; rm -r tmp/full
import exec
import /test/support/built
import /test/support/filling { Kind, Shape }

fn main() {
  server = built.start()
  api = built.join()
  for kind in Kind.all {
    has_label = kind is :withheld | :indexed
    for (series_size, label_size) in [(64, 1), (64, 500), (32, 64), (8, 112), (8, 500)] {
      if label_size > 1 and not has_label { continue }
      shape = Shape { kind, series_size, label_size }
      Console.print("{shape}: {filling.fill_case(api, shape)} deliveries")
    }
  }

  _ = exec.stop(server, :kill, 0s)
}
