// Says what may come next in a code.
//
// A split is a list of `cuts` that starts with 0. Field i holds code[cuts[i]..cuts[i + 1]], so a
// list that's still being built also says which field is next, and where it starts.

import ./fields { Field, Row }

const digits = ascii_set("0123456789")

// A field's rows by their codes, and the size of the longest code.
type Lookup { rows: Map<List<u8>, List<Row>>, longest: Size }

pub type Grammar { pub readonly fields: List<Field>, lookups: List<Lookup> }

pub fn Grammar.new(fields: [Field]) -> Grammar {
  Grammar { fields, lookups: fields.map(field => Lookup(field.rows())) }
}

fn Lookup.new(rows: [Row]) -> Lookup {
  Lookup {
    rows: rows.group_by(row => copy row.code.bytes),
    longest: rows.map(row => row.code.size).max() else 0,
  }
}

// Returns every position at which the next field can end, in rising order.
pub fn Grammar.ends(self, code: [u8], cuts: [Size]) -> List<Size> {
  index = cuts.size - 1
  start = cuts[index]
  var ends = List<Size>()
  match @fields[index].content {
    :codes(_) => for size in 1..=min(@lookups[index].longest, code.size - start) {
      if @row(index, code[start..start + size]) is not none { ends.push(start + size) }
    }
    :digits(run) => for size in 1..=min(run.longest, code.size - start) {
      if not digits.has(code[start + size - 1]) { break }
      if size >= run.shortest { ends.push(start + size) }
    }
  }

  ends
}

// Returns the row that gives a field's text its meaning.
pub fn Grammar.row(self, index: Size, text: [u8]) -> read Row? {
  (try @lookups[index].rows.get(text)).first()
}
