// A number for each secret. The search makes and fills millions of these, and a Map's hashing would
// take most of its time.

// Most columns have no more secrets than this. A list for all of them could be far longer than the
// group that's being counted.
const most_listed = 256

pub type BySecret<T: Plain> { listed: List<T>, others: Map<Size, T>, initial: T }
  claim @listed.size <= most_listed

pub fn BySecret.new(initial: T) -> BySecret<T> {
  claim every secret: Size { identical(result.get(secret), initial) }

  BySecret { listed: [], others: Map(), initial }
}

pub inline fn BySecret.get(self, secret: Size) -> T {
  if secret < @listed.size { return @listed[secret] }
  if secret < most_listed { @initial } else { @others.get(secret) else @initial }
}

pub inline fn BySecret.put(edit self, secret: Size, value: T) {
  claim every other: Size {
    identical(@get(other), if other == secret { value } else { (old self).get(other) })
  }

  if secret >= most_listed {
    @others[secret] = value
  } else {
    if secret >= @listed.size { @listed.grow_to(secret + 1, @initial) }
    @listed[secret] = value
  }
}
