// Blends a small table of patients, so that each shares an age, a town and an income with at least
// two others.

import crowds { Field, Hierarchy }
import csv

const patients = """
  age,town,income,illness
  23,Leeds,21000,asthma
  58,Dover,48000,gout
  27,York,26500,flu
  41,Leeds,61000,migraine
  64,Margate,39000,flu
  35,Lyon,33000,eczema
  25,Leeds,24000,eczema
  44,Leeds,58000,flu
  61,Dover,45000,asthma
  46,Leeds,66500,gout
  """

fn main() {
  towns = Hierarchy.of([
    ["Leeds", "Yorkshire", "England"],
    ["York", "Yorkshire", "England"],
    ["Dover", "Kent", "England"],
    ["Margate", "Kent", "England"],
    ["Lyon", "France"],
  ])

  fields = [
    Field { column: "age", method: :range },
    Field { column: "town", method: :ancestor(towns) },
    Field { column: "income", method: :average },
  ]

  lines = csv.rows(patients, ',')
  header = lines[0]
  blended = crowds.blend(header, lines[1..], fields, min_size: 3)

  var out = csv.Writer.for_programs(',', :lf)
  out.write_row(header)
  for row in blended.rows { out.write_row(row) }
  Console.print(out.take_text())

  Console.print("withheld rows: {blended.withheld}")
  for at, name in header {
    Console.print("{name} lost {(100.0 * blended.distortions[at]).to_fixed(1)}%")
  }
}
