// A number for each secret. The search makes and fills millions of these, and a Map's hashing would
// take most of its time.

// Most columns have no more secrets than this.
const most_listed = 256

// A list for all of a column's secrets could be far longer than the group that's being counted, and
// every group is counted at once when they're merged.
const listed_per_row = 16

// The secrets below `list_end` are in the list, which grows as it's needed.
pub type BySecret<T: Plain> {
  listed: List<T>,
  list_end: Size,
  others: Map<Size, T>,
  pub readonly initial: T,
}
  claim @listed.size <= @list_end <= most_listed
  claim every secret, _ in @others { secret >= @list_end }

// `row_count` is about how many rows' secrets it will hold. It only affects speed and memory.
pub fn BySecret.new(initial: T, row_count: Size) -> BySecret<T> {
  claim identical(result.initial, initial)
  claim every secret: Size { identical(result.get(secret), initial) }

  list_end = min(listed_per_row * (row_count + 1), most_listed)
  BySecret { listed: [], list_end, others: Map(), initial }
}

pub inline fn BySecret.get(self, secret: Size) -> T {
  if secret < @listed.size { return @listed[secret] }
  if secret < @list_end { @initial } else { @others.get(secret) else @initial }
}

// Returns a secret's number, to be changed in place. That saves a second lookup in the hot loops.
pub inline fn BySecret.entry(edit self, secret: Size) -> edit T {
  if secret < @listed.size { return @listed[secret] }
  if secret < @list_end {
    @listed.grow_to(secret + 1, @initial)
    return @listed[secret]
  }

  // Making room for a secret from each of the first rows saves growing the Map several times.
  if @others.is_empty() { @others.reserve(@list_end / listed_per_row) }
  @others.get_or_insert(secret, @initial)
}

pub inline fn BySecret.put(edit self, secret: Size, value: T) {
  claim every other: Size {
    identical(@get(other), if other == secret { value } else { (old self).get(other) })
  }

  @entry(secret) = value
}

// Whether some secret's number passes a test, which the initial number has to fail.
pub inline fn BySecret.any(self, passes: pure fn(Size, T) -> Bool) -> Bool {
  if @others.any((secret, value) => passes(secret, value)) { return true }
  for secret, value in @listed {
    if passes(secret, value) { return true }
  }

  false
}

// Returns each secret with its number, but may leave out any that has the initial one.
pub fn BySecret.entries(self) -> List<(Size, T)> {
  claim every entry in result { identical(entry.1, @get(entry.0)) }
  claim every secret: Size {
    identical(@get(secret), @initial) or any entry in result { entry.0 == secret }
  }

  listed = List.filled_by(@listed.size, secret => (Size(secret), @listed[secret]))
  listed + @others.map((secret, value) => (secret, value))
}

// Returns the numbers that aren't the initial one.
pub fn BySecret.values<T: Plain + Equal>(self) -> List<T> {
  var values = @others.values()
  values.retain(value => value != @initial)
  for value in @listed {
    if value != @initial { values.push(value) }
  }

  values
}
