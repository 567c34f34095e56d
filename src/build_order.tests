import ./helpers { example_cars }
import ./plan { Station }
import ./spellings { Spelling }

fn part_named(name: Name, take variants: Set<Text>? = none) -> Part {
  Part {
    name,
    station: Station { name: "s", position: 0 },
    supplier: 0,
    rack_size: 1,
    rack_places: 1,
    variants,
  }
}

const parts: List<Part> = [part_named("seats"), part_named("harness")]

test "columns are found by name, and an empty cell needs no part" {
  order = read(example_cars, parts)
  expect order.cars == ["A101", "A102", "A103", "A104", "A105"]
  expect order.variants[0] == ["cloth", "leather", "cloth", none, "cloth"]
  expect order.variants[1] == ["standard", "standard", "standard", "standard", "towbar"]
}

test "a German spreadsheet's file is read" {
  order = read("\u{feff}car; seats;harness\r\n 007 ;grün, hell; \r\n;;\r\n", parts)
  expect order == BuildOrder { cars: ["007"], variants: [["grün, hell"], [none]] }
}

test "an empty row is ignored, even above the header or with too few cells" {
  text = each(";;\ncar;seats;harness\nA;;\n", "car,seats,harness\nA,,\n \n")
  expect read(text, parts).cars == ["A"]
}

test "commas in a part's name don't hide that the file has semicolons" {
  order = read("car;Sitz, vorn, links\nA;grün, hell\n", [part_named("Sitz, vorn, links")])
  expect order == BuildOrder { cars: ["A"], variants: [["grün, hell"]] }
}

expect read("car\nB\nA\n", []).cars == ["B", "A"]
expect read("car,seats,harness\n", parts).cars.is_empty()

fn refusal(text: Str, of_parts: [Part] = parts) -> Text {
  _ = read(text, of_parts) catch Mistake(e) { return e.message }
  "accepted"
}

test "the header has to match the plan" {
  expect refusal(each("\n", "A101,standard,cloth\n")) == `the first column has to be headed "car"`
  expect refusal("car,seats\n") == `part "harness" has no column`
  expect refusal("car,seats,harness,roof\n") == `column "roof" isn't a part in the plan`
  expect refusal("car,seats,harness,\n") == `column "" isn't a part in the plan`
  expect refusal("car,seats,harness,{each(" ", "")}seats\n") == `column "seats" is listed twice`
}

test "a bad row is refused, with its line" {
  expect refusal("car,seats,harness\nA,,\nA,,\n") == `line 3: car "A" is listed twice`
  expect refusal("car,seats,harness\n,cloth,\n") == "line 2: the car has no name"
  expect refusal("car,seats,harness\nA,\"a\nb\",\n") == line_break_on(2)
  expect refusal("car,seats,harness\nA,\"a\tb\",\n") == "line 2: a cell has a control character"
  expect refusal("car,seats,harness\nA,\",\nB,,\n") == "a quote isn't closed, on line 2"
  expect refusal("car,seats,harness\nA,,\nB,cloth\n")
    == "a row has a different number of cells than the header, on line 3"
  expect refusal("car,seats,harness\nA,cloth,,towbar\n")
    == "a row has a different number of cells than the header, on line 2"
}

test "a build order is read as it looks, however it's spelled" (spellings: [Spelling; 12]) {
  cells = ["car", "Tür links", "Prüf 1", "grün hell", "", "", "B", "", "C", "grun", "D", "Grün"]
  var text = ""
  for index, cell in cells {
    text.add(spellings[index].write(cell) + if index % 2 == 0 { ";" } else { "\n" })
  }

  expect read(text, [part_named("Tür links")]) == BuildOrder {
    cars: ["Prüf 1", "B", "C", "D"],
    variants: [["grün hell", none, "grun", "Grün"]],
  }
}

table Mark  | character: csv.Separator {
  comma     | ','
  semicolon | ';'
  tab       | '\t'
  bar       | '|'
}

// A name can hold any of the marks but a tab.
fn with_marks(word: Str, marks: [Mark?]) -> Text {
  inside = marks.filter_map(mark => try mark).filter(mark => mark != :tab)
  "{word}{inside.map(mark => "{Char(mark.character)}x").join("")}"
}

test "a table reads back with any separator, whatever marks its cells hold" (
  marks: [[Mark?; 3]; 5],
) {
  part = with_marks("seats", marks[0])
  cars = [with_marks("A", marks[1]), with_marks("B", marks[2])]
  variants = [with_marks("red", marks[3]), with_marks("blue", marks[4])]
  var writer = csv.Writer.for_programs(each(Mark.all).character)
  writer.write_row(["car", part])
  for index, car in cars { writer.write_row([car, variants[index]]) }

  expect read(writer.take_text(), [part_named(Name(part))])
    == BuildOrder { cars: [Name(cars[0]), Name(cars[1])], variants: [[variants[0], variants[1]]] }
}

// Each of its cells is blank, in some spelling.
type EmptyRow = List<Spelling> where it.size <= 5

test "empty rows change nothing" (gaps: [[EmptyRow?; 2]; 4]) {
  separator = each(",", ";")
  var text = ""
  for index, line in ["car,seats,harness", "A,cloth,", "B,,towbar", ""] {
    for gap in gaps[index] {
      cells = gap else continue
      text.add(cells.map(cell => cell.write("")).join(separator) + "\n")
    }

    text.add(line.replace(",", separator) + "\n")
  }

  expect read(text, parts)
    == BuildOrder { cars: ["A", "B"], variants: [["cloth", none], [none, "towbar"]] }
}

type Heading = car | seats | harness | roof | blank
type Headings = List<Heading> where it.size <= 4
type CarCount = Int where 0 <= it <= 3

fn rows_of_cars(prefix: Str, count: Int) -> Text {
  List.filled_by(count, car => "{prefix}{car},cloth,\n").join("")
}

test "no header that follows the first becomes a car, whatever its columns" (
  above: CarCount,
  below: CarCount,
  spelling: Spelling,
  headings: Headings,
  is_quoted: Bool,
) {
  quote = if is_quoted { `"` } else { "" }
  others = headings.map(heading => if heading == :blank { "," } else { ",{heading.name}" })
  header = "{quote}{spelling.write("car")}{quote}{others.join("")}\n"
  (first, second) = ("car,seats,harness\n{rows_of_cars("A", above)}", rows_of_cars("B", below))

  expect read(first + second, parts).cars.size == above + below
  expect refusal(first + header + second)
    == "line {above + 2}: a second header, since its first cell is \"car\""
}

expect read("car,seats,harness\nCar,car,\ncar 1,,car\n", parts).cars == ["Car", "car 1"]

table Word | written: Str {
  green    | "grün hell"
  capital  | "Grün hell"
  short    | "grün"
  dash     | "-"
}

data Cell { word: Word?, spelling: Spelling }
type Words = List<Word> where 1 <= it.size <= 4

// Each pair is for the seats and then the harness, and the file has them the other way round.
test "a build order is accepted just if every cell is empty or listed" (
  lists: [Words?; 2],
  rows: [[Cell; 2]; 3],
) {
  listing = List.filled_by(
    2,
    index => part_named(
      parts[index].name,
      lists[index].map(words => Set.of(words.map(word => "{word.written}"))),
    ),
  )

  var text = "car,harness,seats\n", problems = List<Text>()
  for car, row in rows {
    cells = row.map(cell => cell.spelling.write(cell.word?.written else ""))
    text.add("A{car},{cells[1]},{cells[0]}\n")
    for index, cell in row {
      if cell.word is some(word) and lists[index] is some(words) and not words.has(word) {
        problem = "part \"{parts[index].name}\" has no variant \"{word.written}\" in the plan"
        problems.push("line {car + 2}: {problem}")
      }
    }
  }

  if problems.first() is some(first) {
    expect refusal(text, listing) == first
  } else {
    expect read(text, listing) == read(text, parts)
  }
}

test "a car can't be listed twice in different spellings" (first: Spelling, second: Spelling) {
  expect refusal("car,seats,harness\n{first.write("Prüf 1")},,\n{second.write("Prüf 1")},,\n")
    == `line 3: car "Prüf 1" is listed twice`
}

fn line_break_on(line: Int) -> Text {
  "line {line}: a cell has a line break, perhaps from a stray quote"
}

// The rows are a header and two cars, with an empty row above, between and below them.
test "a line break in any place of any cell is refused, with the line on which its row begins" {
  rows: [[Str; 3]] = [
    ["", "", ""],
    ["car", "seats", "harness"],
    ["A", "cloth", ""],
    ["", " ", ""],
    ["B", "", "towbar"],
    ["", "", ""],
  ]
  (row, column) = (each(0..rows.size), each(0..3))
  cell = rows[row][column]
  for at in 0..=cell.size {
    for line_break in ["\n", "\r\n", "\r", "\n\n"] {
      for mark in Mark.all {
        var writer = csv.Writer.for_programs(mark.character)
        for index, cells in rows {
          var written = cells[..].map(text => "{text}")
          if index == row { written[column].insert(at, line_break) }
          writer.write_row(written)
        }

        expect refusal(writer.take_text()) == line_break_on(row + 1)
      }
    }
  }
}

test "a line break is refused as one, even if the rest of its row is wrong too" {
  rest = each("", ",,,", `x,`, `,"`, `,b"`)
  expect refusal("car,seats,harness\n\n{each("A", "car", "")},\"\n\"{rest}\nB,,\n")
    == line_break_on(3)
}

table Typed | text: Str {
  nothing   | ""
  word      | "cloth"
  ditto     | `"`
  opening   | `"cloth`
  closing   | `cloth"`
  quoted    | `"cloth"`
}

// A line that's none is blank.
test "each line after the header of an accepted build order is empty or one car" (
  lines: [[Typed; 2]?; 3],
) {
  ending = each("\n", "\r\n")
  var text = "car,seats,harness{ending}", cars = List<Name>()
  for index, line in lines {
    if line is some(cells) {
      text.add("A{index},{cells[0].text},{cells[1].text}")
      cars.push(Name("A{index}"))
    }

    text.add(ending)
  }

  order = read(text, parts) catch _ { return }
  expect order.cars == cars
}

test "no text makes the reader panic" (text: Text) {
  ending = each("", "\n")
  _ = refusal("{text}{ending}")
  _ = refusal("car,seats,harness\n{text}{ending}")
}
