test "each secret has the last number that it was given, however great the secret" (
  changes: List<(u16, Int)>,
) {
  var found = BySecret<Int>.new(7), plain = Map<Size, Int>()
  for (drawn, value) in changes {
    secret = Int(drawn) % (2 * most_listed)
    found.put(secret, value)
    plain[secret] = value
  }

  for secret in 0..2 * most_listed { expect found.get(secret) == (plain.get(secret) else 7) }
}
