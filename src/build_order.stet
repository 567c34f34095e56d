// Reads the build order: a CSV file with a row for each car, and a column for each part.

import csv
import ./name { Name, tidy }
import ./plan { Part }
import ./refusal { Mistake, mistake }
import ./text_file

// `variants[part][car]` is the variant of that part that the car needs, if it needs one.
pub data BuildOrder { cars: List<Name>, variants: List<List<Text?>> }

// No car needs a variant that its part's list leaves out.
pub spec fn BuildOrder.keeps_to(self, parts: [Part]) -> Bool {
  @variants.size == parts.size and every index, part in parts {
    every needed in @variants[index] { needed is not some(variant) or part.has_variant(variant) }
  }
}

// The first column names the car. The others are `parts`, in any order.
pub fn read(file: [u8], parts: [Part]) -> BuildOrder {
  // Promise: no variant is accepted that its part's list leaves out.
  claim if succeeds { result.keeps_to(parts) }

  // This comes first, since a cut can cause almost any other mistake, even half a character.
  if text_file.may_be_cut_short(file) {
    fail mistake(
      "may be cut short, since it has no final line ending. If it's whole, end the last line"
    )
  }

  read_rows(text_file.decode(file), parts) catch csv.ParseError(e) { fail mistake("{e}") }
}

fn read_rows(text: Str, parts: [Part]) -> BuildOrder {
  claim if succeeds { result.keeps_to(parts) }

  var reader = csv.reader(text, separator_of(text))
  header = read_header(edit reader)
  columns = find_columns(header, parts.map(part => part.name))

  var cars = Set<Name>(), variants = parts.map(_ => List<Text?>())
  while next_filled_row(edit reader) {
    first = tidy(reader.row[0])
    if first == "car" {
      fail mistake("line {reader.line}: a second header, since its first cell is \"car\"")
    }

    if reader.row.size != header.size {
      fail csv.ParseError { line: reader.line, kind: :wrong_cell_count }
    }

    car = read_name(first, reader.line) else fail mistake("line {reader.line}: the car has no name")
    if cars.has(car) {
      fail mistake("line {reader.line}: car \"{car}\" is listed twice")
    }

    cars.add(car)
    for part, column in columns {
      variants[part].push(read_variant(tidy(reader.row[column]), reader.line, parts[part]))
    }
  }

  BuildOrder { cars: cars.keys(), variants }
}

// The separator is the one that ends the heading "car", such as a German spreadsheet's semicolon.
// If none does, the file will be refused, and a guess helps to say why.
fn separator_of(text: Str) -> csv.Separator {
  separators: [csv.Separator] = [',', ';', '\t', '|']
  for separator in separators {
    var reader = csv.reader(text, separator)
    header = read_header(edit reader) catch csv.ParseError(_) { continue }
    if header.first() == "car" { return separator }
  }

  csv.guess_separator(text)
}

fn read_header(edit reader: csv.Reader) -> List<Text> {
  if next_filled_row(edit reader) { reader.row.map(cell => tidy(cell)) } else { [] }
}

// Moves to the next row that isn't empty, or returns false if there's none.
fn next_filled_row(edit reader: csv.Reader) -> Bool {
  while next_row(edit reader) {
    if reader.row.any(cell => not tidy(cell).is_empty()) { return true }
  }

  false
}

// A row has to be one line, or two stray quotes would make one cell of the cars between them.
fn next_row(edit reader: csv.Reader) -> Bool {
  has_row = reader.next() catch e {
    // `reader.line` is where the row begins, and only a cell's line break takes it further.
    if e.line > reader.line { fail line_break(reader.line) }
    fail e
  }

  if has_row and reader.row.any(cell => cell.has('\n') or cell.has('\r')) {
    fail line_break(reader.line)
  }

  has_row
}

fn line_break(line: Int) -> Mistake {
  mistake("line {line}: a cell has a line break, perhaps from a stray quote")
}

// Returns each part's column. One that's not a part is refused, since it may be a part that the
// plan left out, which would then never be dispatched.
fn find_columns(header: [Text], parts: [Name]) -> List<Int> {
  if header.first() != "car" { fail mistake("the first column has to be headed \"car\"") }

  names = header[1..]
  for index, name in names {
    if not parts.any(part => part.text() == name) {
      fail mistake("column \"{name}\" isn't a part in the plan")
    }

    if names[..index].has(name) { fail mistake("column \"{name}\" is listed twice") }
  }

  parts.map(part => {
    index = names.find(part.text()) else fail mistake("part \"{part}\" has no column")
    index + 1
  })
}

// In both of these, `cell` is already tidy.
fn read_variant(take cell: Text, line: Int, part: Part) -> Text? {
  claim if succeeds and result is some(variant) { part.has_variant(variant) }

  if part.variants is some(listed) and not cell.is_empty() and not listed.has(cell) {
    fail mistake("line {line}: part \"{part.name}\" has no variant \"{cell}\" in the plan")
  }

  read_name(cell, line)?.text()
}

fn read_name(take cell: Text, line: Int) -> Name? {
  if cell.is_empty() { return none }
  Name.of(cell) else fail mistake("line {line}: a cell has a control character")
}
