// The products that can go on the shelves, as the merchandiser loads them from a spreadsheet.
import csv
import system
import unicode
import ./measures { Millimeters, PackageGrams }

pub type Label = Text where not it.is_empty(), "can't be blank"
pub type StackLimit = Int where 1 <= it <= measures.max_millimeters
pub type Packages = Decimal(2)
pub type DailySales = Packages where 0 <= it <= 1_000_000
pub type LiftPercent = Int where 0 <= it <= 10_000
pub type RefillDays = Int where 1 <= it <= 365

// The sizes are those of one package as it stands on the shelf, facing the aisle.
pub data Product {
  code: Label,
  name: Label,
  width: Millimeters,
  height: Millimeters,
  depth: Millimeters,
  grams: PackageGrams,
  // How many may stand on top of each other, or none if only the shelf above limits that.
  max_stack: StackLimit? = none,
  // Sales without the members' discount.
  daily_sales: DailySales,
  member_lift: LiftPercent? = none,
  refill_days: RefillDays,
}

Product is csv.Csv {
  width as "width_mm"
  height as "height_mm"
  depth as "depth_mm"
  grams as "weight_g"
  member_lift as "member_lift_percent"
}

const ten_columns: List<Text> = csv.column_names<Product>()

// Even these columns have to be there, or a misspelled heading would pass for blank cells.
const may_be_blank: List<Text> = ["max_stack", "member_lift_percent"]

pub fn Product.lift_percent(self) -> LiftPercent { @member_lift else 0 }

pub fn Product.is_member_deal(self) -> Bool { @lift_percent() > 0 }

// The products by their codes, in the order of the file.
pub type Catalog = Map<Text, Product> where every code, product in it { product.code == code }

pub type CatalogError =
  | missing_columns(List<Text>)
  | repeated_columns(List<Text>)
  | no_products
  | repeated_code(line: Int, code: Text)
  | grouped_sales(line: Int)

pub CatalogError is Shown {
  fn text(self) -> LogLine {
    match self {
      :missing_columns(columns) => system.unquoted_line(missing_columns_text(columns))
      :repeated_columns(columns) =>
        system.unquoted_line("it has more than one column headed {listed(columns, "and")}")
      :no_products => "it lists no products"
      :repeated_code(line, code) => "line {line}: the code {code} is used twice"
      :grouped_sales(line) => "daily_sales: write 1500 or 1,5 and not 1.500, on line {line}"
    }
  }
}

fn missing_columns_text(columns: [Text]) -> Text {
  problem = "it has no column headed {listed(columns, "or")}"
  blank = columns.filter(column => may_be_blank.has(column))
  if blank.is_empty() { return problem }
  "{problem}. The cells under {listed(blank, "and")} may be left blank"
}

// As in "a, b or c".
fn listed(words: [Text], conjunction: Str) -> Text {
  last = words.size - 1
  if last == 0 { words[0] } else { "{words[..last].join(", ")} {conjunction} {words[last]}" }
}

pub fn read_catalog(text: Str) -> Catalog {
  separator = separator_of(text)
  headings = Headings.split_by(text, separator)
  headings.refuse_missing_or_repeated()

  rewritten = headings.written_over(text)
  var reader = csv.named_reader(rewritten, separator), catalog = Map<Text, Product>()
  while reader.next() {
    if reader.row.all(cell => cell.is_blank()) { continue }

    product = product_in_row(reader, separator)
    if catalog.has(product.code) { fail CatalogError.repeated_code(reader.line, product.code) }
    catalog[product.code] = product
  }

  if catalog.is_empty() { fail CatalogError.no_products }
  catalog
}

fn column_name(heading: Str) -> Text { unicode.trim(heading).lower_ascii() }

// A file's first row, as one separator splits it.
data Headings {
  separator: csv.Separator,
  // Each column's name if it's one of the ten, or else a blank.
  names: List<Text>,
  // A heading may have line breaks, so the row may end below the line where it starts.
  last_line: Int,
}

fn Headings.split_by(text: Str, separator: csv.Separator) -> Headings {
  var reader = csv.reader(text, separator)
  _ = reader.next()
  names = reader.row.map(heading => {
    name = column_name(heading)
    if ten_columns.has(name) { name } else { "" }
  })

  last_line = reader.line + reader.row.sum(heading => heading.count("\n"))
  Headings { separator, names, last_line }
}

fn Headings.missing(self) -> List<Text> { ten_columns.filter(column => not @names.has(column)) }

fn Headings.refuse_missing_or_repeated(self) {
  missing = @missing()
  if not missing.is_empty() { fail CatalogError.missing_columns(missing) }

  repeated = ten_columns.filter(column => @names.count(name => name == column) > 1)
  if not repeated.is_empty() { fail CatalogError.repeated_columns(repeated) }
}

// The file with these names as its first row, since a named reader would stop at any heading that's
// repeated, unless it's blank. Blank lines go above them, so that every row keeps its line.
fn Headings.written_over(self, text: Str) -> Text {
  var rows = text, rewritten = "\n".repeat(@last_line - 1)
  for _ in 0..@last_line { rows = rows.cut('\n').1 else "" }
  csv.add_exact_row(edit rewritten, @names, @separator)
  rewritten + rows
}

// Another column's heading can mislead the library's guess, so the ten headings have the last word.
fn separator_of(text: Str) -> csv.Separator {
  choices: List<csv.Separator> = [csv.guess_separator(text), ',', ';', '\t', '|']
  best = choices.min_by(separator => {
    headings = Headings.split_by(text, separator) catch _ { return ten_columns.size }
    headings.missing().size
  })

  best else panic("there are choices")
}

// A spreadsheet that's set up for South Africa writes semicolons between cells, and 12,5 for 12.5.
fn product_in_row(reader: csv.Reader, separator: csv.Separator) -> Product {
  has_decimal_comma = separator == ';' and reader.get("daily_sales")?.has(',') == true
  reader.decode<Product>(csv.RecordOptions {
    trim_cells: true,
    // With none, 12.5 is read, but 1.500 between semicolons is refused, since it may be 1500.
    decimal_mark: if has_decimal_comma { :comma } else { none },
  }) catch csv.RecordError(e) {
    // The reader's own advice for that is meant for a programmer.
    if e.column == "daily_sales" and "{e}".contains("mark thousands") {
      fail CatalogError.grouped_sales(e.line)
    }

    fail e
  }
}
