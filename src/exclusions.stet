// The records that the appraiser asks to have left out, and why.
import ./lots { Id, Lot }
import ./pieces
import ./spelling

// Each reason is kept under the key of its record's id.
pub data Exclusions { reasons: Map<Text, Text> = Map() }

pub fn Exclusions.reason_for(self, lot: Lot) -> read Text? { @reasons.get(lot.id.key) }

pub data BadRequest { message: Text }

// Reads requests such as "D1, much restored".
pub fn read(requests: [Text], records: [Lot]) -> Exclusions {
  if requests.is_empty() { return Exclusions {} }
  positions = pieces.positions(records)
  var reasons = Map<Text, Text>()
  for request in requests {
    (name, rest) = request.cut(',')
    id = Id(spelling.normalize_spaces(name))
    at = positions.get(id.key)
      else fail BadRequest { message: "no record has the id \"{id.text}\"" }
    spelled = records[at].id.text
    reason = spelling.normalize_spaces(rest else "")
    if reason.is_empty() {
      fail BadRequest { message: "{spelled} needs a reason, after a comma" }
    }

    if reasons.has(id.key) { fail BadRequest { message: "{spelled} is named twice" } }
    reasons[id.key] = reason
  }

  Exclusions { reasons }
}
