# crowds

A Stet package that blends a table's records into small crowds, so that no row stands out on the
columns that you choose. SPEC.md describes it.
