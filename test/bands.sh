#!/bin/sh
# Blends 100,000 rows under limits on columns that follow a chosen one, in an optimized build, and
# checks the loss and the time. The argument is how many times as long as none the limits may take.
# It's generous here, since other scripts run at the same time. slow/bands.sh asks for twelve.
set -eu

mkdir -p tmp
cat > tmp/bands.stet <<'END'
import crowds { Field, Limit, Method }

const header: List<Text> = ["age", "income", "band1", "band2", "code"]
const shifts: List<Int> = [-2, -1, -1, 0, 0, 0, 1, 1, 2]

fn row_at(at: Int) -> List<Text> {
  band = at % 73 * 5 / 73
  [
    "{18 + at % 73}",
    "{at * 7919 % 100_003}",
    "{(band + shifts[at % 9]).clamp(0, 4)}",
    "{(band + shifts[at / 9 % 9]).clamp(0, 4)}",
    "{at % 101}",
  ]
}

// `baseline_loss` is the sum of the distortions that mending once gave this table, when it took 15
// to 50 times as long as no limits. A faster search may lose no more than 5% over that.
fn passes(age: Method, min_size: Int, percents: [Int], baseline_loss: F64, most_times: F64) -> Bool {
  rows = List.filled_by(100_000, at => row_at(at))
  fields = [Field { column: "age", method: age }, Field { column: "income", method: :average }]
  limits = List.filled_by(percents.size, at => Limit { column: header[2 + at], percent: percents[at] })

  start = Clock.monotonic()
  plain = crowds.blend(header, rows, fields, min_size)
  middle = Clock.monotonic()
  limited = crowds.blend_with_limits(header, rows, fields, min_size, limits).blended
  times = (Clock.monotonic() - middle).float_seconds() / (middle - start).float_seconds()

  loss = limited.distortions.sum()
  Console.print("{percents}: {times.to_fixed(1)} times {middle - start}, and lost {loss.to_fixed(3)}")
  limited.sources == plain.sources and loss <= 1.05 * baseline_loss and times <= most_times
}

fn main() -> u8 {
  [arg] = Env.args() else return 2
  most_times = F64(arg.to_int() else return 2)
  is_good = passes(:average, 100, [25], 0.492, most_times)
    and passes(:range, 100, [30, 30], 0.546, most_times)
    and passes(:range, 5, [25, 25, 2], 0.630, most_times)
  if is_good { 0 } else { 1 }
}
END

stet build tmp/bands.stet -o tmp/bands
tmp/bands "${1:-25}"
