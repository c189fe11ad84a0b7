const header = "code,name,width_mm,height_mm,depth_mm,weight_g,max_stack,daily_sales,member_lift_percent,refill_days"
const beans_row = "B,Beans,75,110,76,460,2,12,40,3"

fn problem_with(text: Str) -> Text {
  _ = read_catalog(text) catch e { return "{e}" }
  "no problem"
}

test "a product is read by its columns' names, in any order and case" {
  catalog = read_catalog("""
    Name,Code,Aisle,width_mm,height_mm,depth_mm,weight_g,max_stack,daily_sales,member_lift_percent,refill_days
    "Beans, baked", 007 ,4,75,110,76,460,2,12.5,40,3
    """)

  expect catalog.values() == [
    Product {
      code: "007",
      name: "Beans, baked",
      width: 75,
      height: 110,
      depth: 76,
      grams: 460,
      max_stack: 2,
      daily_sales: 12.5,
      member_lift: 40,
      refill_days: 3,
    },
  ]
}

test "the stack limit and the lift may be left blank, and empty rows are skipped" {
  beans = read_catalog("{header}\n,,,,,,,,,\nB,Beans,75,110,75,460,,12,,3\n")["B"]
  expect beans.max_stack is none and not beans.is_member_deal()
}

// What has become of a column in a file.
type Fate = kept | dropped | misspelled

test "a file is read only if it has every column, and each that it lacks is named" (
  lost: List<(u8, Bool)>,
  order: [u8; 10],
  has_semicolons: Bool,
) {
  (columns, cells) = (header.split(',').list(), beans_row.split(',').list())
  var fates = List.filled(10, Fate.kept)
  for (index, is_dropped) in lost {
    fates[index % 10] = if is_dropped { :dropped } else { :misspelled }
  }

  places = List.filled_by(10, index => index)
  written = places.filter(index => fates[index] != :dropped).sorted_by(index => order[index])
  headings = written.map(index => "{columns[index]}{if fates[index] == :kept { "" } else { "s" }}")
  separator = if has_semicolons { ";" } else { "," }
  text = "{headings.join(separator)}\n{written.map(index => cells[index]).join(separator)}"

  missing = places.filter(index => fates[index] != :kept).map(index => columns[index])
  if missing.is_empty() {
    expect read_catalog(text) == read_catalog("{header}\n{beans_row}")
    return
  }

  (complaint, advice) = problem_with(text).cut('.')
  may_be_blank = missing.filter(column => column == "max_stack" or column == "member_lift_percent")
  expect columns_named(complaint) == missing and columns_named(advice else "") == may_be_blank
  expect (advice else "").contains("may be left blank") == not may_be_blank.is_empty()
}

fn columns_named(sentence: Str) -> List<Str> {
  sentence.words().map(word => word.trim_suffix(",")).filter(word => header.split(',').has(word))
}

test "a space that can't be seen doesn't hide the lift's column" {
  space = each(" ", "\u{a0}", "\u{202f}")
  text = "{header.replace("percent", "percent{space}")}\nB,Beans,75,110,75,460,,12,40,3"
  expect read_catalog(text)["B"].member_lift == 40
}

test "a South African spreadsheet's semicolons and decimal commas are read" {
  sales = each("12,5", "12.5")
  text = "\u{feff}{header.replace(",", ";")}\r\nB;Beans;75;110;75;460;;{sales};;3\r\n"
  expect read_catalog(text)["B"].daily_sales == 12.5
}

test "elsewhere a comma may group thousands, so it isn't guessed at" {
  text = "{header.replace(",", "\t")}\nB\tBeans\t75\t110\t75\t460\t\t1,500\t\t3"
  expect problem_with(text).starts_with("daily_sales: must be a number")
}

test "between semicolons a point may group thousands, so it isn't guessed at" {
  text = "{header.replace(",", ";")}\nB;Beans;75;110;75;460;;1.500;;3"
  expect problem_with(text) == "daily_sales: write 1500 or 1,5 and not 1.500, on line 2"
}

test "a mistake is reported with its line and column" {
  expect problem_with("{header}\nB,Beans,0,110,75,460,,12,,3")
    == "width_mm: must be 1 to 10000, on line 2"
  expect problem_with("{header}\nB,Beans,75,110,75,460,,-1,,3")
    == "daily_sales: must be 0 to 1000000, on line 2"
  expect problem_with("{header}\nB,Beans,75,110,75,460,,1.234,,3")
    == "daily_sales: must be a number with at most 2 decimal places, on line 2"
  expect problem_with("{header}\n ,Beans,75,110,75,460,,12,,3") == "code: can't be blank, on line 2"
}

test "one message names all the missing columns, and blames no line" {
  expect problem_with(each("code,name\nB,Beans", "code,name\n", "code,name,name\nB,Beans"))
    == "it has no column headed width_mm, height_mm, depth_mm, weight_g, max_stack, daily_sales, member_lift_percent or refill_days. The cells under max_stack and member_lift_percent may be left blank"
  expect problem_with("").starts_with("it has no column headed code, name, width_mm,")
}

test "a code can't be used twice, and there has to be a product" {
  beans = "B,Beans,75,110,75,460,,12,,3"
  expect problem_with("{header}\n{beans}\n{beans}") == "line 3: the code B is used twice"
  expect problem_with(header) == "it lists no products"
}

test "a damaged file is read or refused, without a panic" (position: u8, byte: u8) {
  var bytes = copy "{header}\nB,\"Beans\",75,110,75,460,,12.5,,3\n".bytes
  bytes[position % bytes.size] = byte
  _ = problem_with(bytes.utf8_lossy())
}

// Headings that often clash with each other.
const clashing: List<Text> = [
  "Notes", "notes", " NOTES", "", " ", "two\nlines", "a,b;\"c\"", "codes",
]

test "other columns never matter, whatever their headings, and each of the ten that repeats is named" (
  others: List<(u8, u8, Text?)>,
  repeats: List<(u8, u8)>,
  has_repeats: Bool,
  has_semicolons: Bool,
) {
  ten = header.split(',').map(column => copy column)
  var headings = copy ten, cells = beans_row.split(',').map(cell => copy cell)
  for (place, choice, drawn) in others {
    heading = drawn else clashing[choice % clashing.size]
    if ten.has(column_name(heading)) { continue }
    headings.insert(place % (cells.size + 1), heading)
    cells.insert(place % (cells.size + 1), "anything")
  }

  repeated = if has_repeats { repeats.first_items(3) } else { [] }
  for (place, column) in repeated {
    headings.insert(place % (cells.size + 1), " {ten[column % 10].upper_ascii()}")
    cells.insert(place % (cells.size + 1), "1")
  }

  separator: csv.Separator = if has_semicolons { ';' } else { ',' }
  var text = "\n"
  csv.add_exact_row(edit text, headings, separator)
  csv.add_exact_row(edit text, cells, separator)
  if not repeated.is_empty() {
    named = ten.filter(name => repeated.any(((_, column)) => ten[column % 10] == name))
    expect columns_named(problem_with(text)).join(" ") == named.join(" ")
    return
  }

  expect read_catalog(text) == read_catalog("{header}\n{beans_row}")

  // A mistake is still blamed on the right line.
  line = text.count("\n") + 1
  csv.add_exact_row(edit text, cells, separator)
  expect problem_with(text) == "line {line}: the code B is used twice"
}

test "separators in another column's heading don't change how the file is split" {
  text = "\";\n;\n;a\",{header}\nanything,{beans_row}"
  expect read_catalog(text) == read_catalog("{header}\n{beans_row}")
}
