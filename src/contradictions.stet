// Lets a file repeat a day's rate or level, but not contradict it.
import ./money { Factor }
import ./rows { Row }

// What a column has held so far. A key is a day, with whatever else a value is for.
pub type SeenFactors<K: Key + Copy + Owned> { column: Text, first: Map<K, Sighting> }

data Sighting { value: Factor, line: Int }

pub fn SeenFactors.new(column: Str) -> SeenFactors<K> { SeenFactors { column, first: Map() } }

// Fails if an earlier row had another value for the key.
pub fn SeenFactors.add(edit self, key: K, value: Factor, row: Row) {
  first = @first.get_or_insert(key, Sighting { value, line: row.line })
  if first.value != value {
    fail row.mistake("line {first.line} has a different {@column} for the same day")
  }
}
