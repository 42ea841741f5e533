// The columns that a dump defines, and the values that each of them accepts.
//
// Every value has just one spelling, so two values are equal exactly when their bytes are.
import time

const digits = ascii_set_where(c => c is '0'..='9')
const name_characters = ascii_set_where(c => c is 'a'..='z' | 'A'..='Z' | '0'..='9' | '_')

pub type Places = Int where it >= 1
pub type Kind = int | decimal(Places) | date | text

pub Kind is Shown {
  fn text(self) -> Text {
    match self {
      :int => "INT"
      :decimal(places) => "DECIMAL {places}"
      :date => "DATE"
      :text => "TEXT"
    }
  }
}

pub data ColumnName { table_name: Text, column: Text }

pub ColumnName is Shown {
  fn text(self) -> Text { "{@table_name}.{@column}" }
}

pub data Column {
  name: ColumnName,
  kind: Kind,
  is_nullable: Bool = false,
  is_unique: Bool = false,
  references: ColumnName? = none,
}

pub fn is_name(word: Str) -> Bool {
  claim if result { not word.bytes.has(';') }

  word.size > 0 and not word[0].is_digit() and word.bytes.skip(0, name_characters) == word.size
}

// Reads a name such as "members.id".
pub fn ColumnName.parse(word: Str) -> ColumnName? {
  (table_name, some(column)) = word.cut('.') else return none
  if is_name(table_name) and is_name(column) { ColumnName { table_name, column } } else { none }
}

// Reads a definition such as "owner INT NULL REFERENCES members.id".
pub fn Column.parse(table_name: Str, definition: [u8]) -> Column? {
  claim if result is some(parsed) { parsed.name.table_name == table_name }

  var words = (try definition.utf8()).words()
  name = try words.next()
  if not is_name(name) { return none }
  kind: Kind = match try words.next() {
    "INT" => :int
    "DECIMAL" => :decimal(try Places.of(try (try words.next()).parse_digits(10)))
    "DATE" => :date
    "TEXT" => :text
    else => return none
  }

  var column = Column { name: ColumnName { table_name, column: name }, kind }
  while words.next() is some(word) {
    match word {
      "NULL" if not column.is_nullable => column.is_nullable = true
      "UNIQUE" if not column.is_unique => column.is_unique = true
      "REFERENCES" if column.references is none =>
        column.references = try ColumnName.parse(try words.next())
      else => return none
    }
  }

  column
}

pub fn Column.can_reference(self, target: Column) -> Bool {
  target.is_unique and target.kind == @kind
}

pub inline fn is_null(value: [u8]) -> Bool { value == "NULL" }

// The value has to come from between two marks of a scan, which has already checked that whatever
// begins with a quote is one well-formed string.
pub inline fn Column.accepts(self, value: [u8]) -> Bool {
  if is_null(value) { return @is_nullable }
  match @kind {
    :int => is_number(value, 0)
    :decimal(places) => is_number(value, places)
    :date => time.Date.parse(value) is not none
    :text => value.first() == '\''
  }
}

// A number has exactly this many decimal places, no extra zeros in front, and no sign if it's zero.
inline fn is_number(value: [u8], places: Int) -> Bool {
  start = Int(value.first() == '-')
  point = value.skip(start, digits)
  if point == start or (value[start] == '0' and point > start + 1) { return false }
  if start == 1 and not value.any(byte => byte is '1'..='9') { return false }
  if places == 0 { return point == value.size }
  value.size - point - 1 == places
    and value[point] == '.'
    and value.skip(point + 1, digits) == value.size
}
