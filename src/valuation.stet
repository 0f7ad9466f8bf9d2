// The day as of which a piece is valued, and the index, if any, that brings prices up to that day.
import time { Date }
import ./levels { Index, Lack, Level }

pub type Valuation { pub readonly date: Date, pub readonly indexing: Indexing? }
  // Prices are only ever brought to the valuation date's own level.
  claim if @indexing is some(indexing) { indexing.index.gives(indexing.target, @date) }

pub data Indexing { index: Index, target: Level }

pub fn Valuation.new(date: Date) -> Valuation { Valuation { date, indexing: none } }

// Fails with a Lack if the index has no level for the date.
pub fn Valuation.indexed(date: Date, take index: Index) -> Valuation {
  claim if succeeds {
    result.date == date and result.indexing is some(indexing) and indexing.index == old index
  }

  claim if fails Lack(lack) { (old index).lacks(lack, date) }

  target = index.level_on(date)
  Valuation { date, indexing: Indexing { index, target } }
}
