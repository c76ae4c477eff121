// Reads a clothes shop's part numbers, from the arguments if there are any. Then it audits the
// scheme, and a change to it that looks harmless.

import runcode { Check, Condition, Field, Reading, Row, Scheme }

fn part_numbers(colors: [Row]) -> Scheme {
  is_trousers = Condition.one_of("family", ["TR"])
  is_top = Condition.none_of("family", ["TR"])
  Scheme([
    Field.codes("family", [Row("TS", "T-shirt"), Row("H", "hoodie"), Row("TR", "trousers")]),
    Field.digits("waist", 2).when(is_trousers),
    Field.codes("size", [
      Row("S", "small").when(is_top),
      Row("L", "large").when(is_top),
      Row("XL", "extra large").when(is_top),
      Row("S", "short leg").when(is_trousers),
      Row("L", "long leg").when(is_trousers),
    ]),
    Field.codes("fit", [Row("T", "tall")]).optional().when(is_top),
    Field.codes("color", colors),
    Field.digits("style", 3),
    Field.check("check", Check { weights: [7, 3, 1] }).optional(),
  ])
}

fn print_parts(reading: Reading) {
  for part in reading.parts {
    meaning = match part.value {
      :code(meaning) => meaning
      :digits => "a number"
      :characters => "some characters"
      :check => "correct"
    }

    Console.print("  {part.name.pad_end(7)} {part.text.pad_end(4)} {meaning}")
  }
}

fn print_outcome(scheme: Scheme, code: Str) {
  Console.print(code)
  match scheme.parse(code) {
    :valid(reading) => print_parts(reading)
    :ambiguous(first, second) => Console.print("  is either {first}\n  or        {second}")
    :wrong_check(wrong) => Console.print("{" ".repeat(wrong.position)}^ {wrong}")
    :unexplained(stop) => Console.print("{" ".repeat(stop.position)}^ {stop}")
  }
}

fn print_audit(title: Str, scheme: Scheme) {
  found = scheme.audit() else return Console.print("{title}: no code splits in two ways")
  Console.print("{title}: {found.code} splits in two ways\n  {found.first}\n  {found.second}")
}

fn main() {
  colors: List<Row> = [Row("NV", "navy"), Row("R", "red"), Row("N", "natural")]
  scheme = part_numbers(colors)
  var codes = Env.args().map(argument => "{argument}")
  if codes.is_empty() {
    codes = ["TSXLNV042", "TR32SR1076", "TR32SR1706", "TR32XLR107"]
  }

  for code in codes { print_outcome(scheme, code) }

  print_audit("Today's scheme", scheme)
  print_audit("With TN for tan", part_numbers(colors + [Row("TN", "tan")]))
}
