import system { FakeLog, FakeStdout }

test "the patients form three crowds, and the only one from France is withheld" {
  var stdout = FakeStdout.new()
  code = with Console = edit stdout, Log = FakeLog.new() { main() }
  expect code == 0
  expect stdout.out.utf8_lossy() == """
    age,town,income,illness
    23..27,Yorkshire,23833.33,asthma
    58..64,Kent,44000,gout
    23..27,Yorkshire,23833.33,flu
    41..46,Leeds,61833.33,migraine
    58..64,Kent,44000,flu
    23..27,Yorkshire,23833.33,eczema
    41..46,Leeds,61833.33,flu
    58..64,Kent,44000,asthma
    41..46,Leeds,61833.33,gout

    withheld rows: [5]
    age lost 12.2%
    town lost 22.2%
    income lost 4.2%
    illness lost 0.0%

    """
}
