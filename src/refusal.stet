// Why a run stops partway through a dump. A message says where the trouble is and never quotes a
// value, since a value may be a member's.
import ./marks { Flaw }
import ./policy { Unsuitable }
import ./schema { ColumnName, Kind }

pub data Refusal { line: Int, reason: Reason }

pub type Reason =
  | unsuitable_policy(Unsuitable)
  | flaw(Flaw)
  | bad_statement
  | bad_column
  | bad_punctuation
  | repeated_table(Text)
  | repeated_column(ColumnName)
  | unknown_table(Text)
  | bad_reference(source: ColumnName, target: ColumnName)
  | wrong_count(table_name: Text, row: Int, expected: Int, found: Int)
  | bad_value(ColumnName, row: Int, Kind)
  | cut_short
  | text_after_end

pub Refusal is Shown {
  fn text(self) -> Text { "line {@line}: {@reason.message()}" }
}

fn Reason.message(self) -> Text {
  match self {
    :unsuitable_policy(objection) => "{objection}"
    :flaw(flaw) => flaw.message
    :bad_statement => "expected TABLE name (...), ROWS name (...) or END"
    :bad_column => "expected a column: name TYPE [NULL] [UNIQUE] [REFERENCES table.column]"
    :bad_punctuation => "a parenthesis, a comma or a semicolon is missing or out of place"
    :repeated_table(name) => "the table {name} is defined twice"
    :repeated_column(name) => "{name} is defined twice"
    :unknown_table(name) => "the table {name} isn't defined before its rows"
    :bad_reference(source, target) =>
      "{source} references {target}, but the dump has no such UNIQUE column of that type"
    :wrong_count(table_name, row, expected, found) =>
      "row {row} of {table_name} has {found.with_noun("value", "values")} instead of {expected}"
    :bad_value(name, row, kind) => "{name} in row {row} isn't a valid {kind}"
    :cut_short => "the dump stops before its END"
    :text_after_end => "the dump goes on after its END"
  }
}
