import ./samples

// Returns the reason, if any, for each of two sales and a withdrawn lot.
fn reasons(requests: [Text]) -> List<Text?> {
  records = samples.records([
    "A1,2026-01-01,A,sold,100,USD,total,Z9,",
    "Ashby's 12,2026-01-01,A,sold,100,USD,total,,",
    "W1,,,withdrawn,,,,,",
  ])
  excluded = read(requests, records)
  records.map(lot => excluded.reason_for(lot).map(reason => Text(reason)))
}

expect reasons([]) == [none, none, none]
expect reasons(["W1, a copy", "A1, restored"]) == ["restored", none, "a copy"]

test "an id is matched as other ids are" {
  id = each("Ashby's 12", " ASHBY’S  12 ", "ashby's\u{a0}1\u{200b}2")
  expect reasons(["{id},a copy"]) == [none, "a copy", none]
}

test "the reason is all that follows the first comma, tidied" {
  expect reasons(["A1,  a copy,\n\tmade \u{200b} c. 1900. "])[0] == "a copy, made c. 1900."
}

test "an id has to be a record's, and not just in a reference" {
  id = each("B1", "Z9", "Ashby's", "A1; W1", "")
  expect reasons(["{id}, a copy"]) fails BadRequest { message: "no record has the id \"{id}\"" }
}

test "a reason can't be missing or blank, even for a lot that didn't sell" {
  id = each("A1", "W1")
  expect reasons(["{id}{each("", ",", ", \t", ",\u{a0}\u{200b}")}"]) fails BadRequest {
    message: "{id} needs a reason, after a comma",
  }
}

test "no record can be named twice, even for the same reason" {
  id = each("A1", "W1")
  expect reasons([
    "{id}, a copy",
    "Ashby's 12, small",
    "{id.lower_ascii()}, {each("a copy", "big")}",
  ]) fails BadRequest { message: "{id} is named twice" }
}
