// Two spellings of a word, as they're lined up letter by letter.
import ./letters { Letter, key_text }
import ./sides { Both, Forms, Side }

// A column has one letter that the versions share, or else the letters that stand for each other,
// such as "w" and "hu". One of its sides may be empty.
pub type Column = Both<List<Letter>>

pub fn forms_of(column: Column) -> Forms { column.map(letters => key_text(letters)) }

// Returns each column's keys, which is all that a search for sites needs.
pub fn spelling_of(columns: [Column]) -> List<Forms> {
  claim result.size == columns.size
  claim every side: Side { row_of(result, side) == key_row(columns, side) }

  columns.map(forms_of)
}

// What one version has in each column.
pub spec fn row_of(columns: [Forms], side: Side) -> [[u8]] { columns.map(it => it.get(side).bytes) }

pub spec fn key_row(columns: [Column], side: Side) -> [[u8]] {
  columns.map(column => column.get(side).flat_map(letter => letter.key.bytes))
}

pub fn differs(column: Column) -> Bool { key_text(column.a) != key_text(column.b) }
