test "each secret has the last number that it was given, however great the secret" (
  changes: List<(u16, Int)>,
) {
  var found = BySecret<Int>.new(7, each(0, 3, 100)), plain = Map<Size, Int>()
  for (drawn, value) in changes {
    secret = Int(drawn) % (2 * most_listed)
    found.put(secret, value)
    plain[secret] = value
  }

  for secret in 0..2 * most_listed { expect found.get(secret) == (plain.get(secret) else 7) }

  changed = plain.filter((_, value) => value != 7)
  expect found.values().sorted() == changed.values().sorted()
  expect found.entries().filter(((_, value)) => value != 7).sorted()
    == changed.map((secret, value) => (secret, value)).sorted()
  expect found.any((secret, value) => value > secret + 7)
    == plain.any((secret, value) => value > secret + 7)
}
