import ./samples { policy_json, sample_policy }

test "a band includes its upper temperature" {
  policy = sample_policy()
  expect policy.rate_at(-273.15) == 0
  expect policy.rate_at(-18) == 0.01
  expect policy.rate_at(-17.9999) == 1
  expect policy.rate_at(12) == 2
}

test "a temperature that's missing or above every band costs the cautious rate" {
  expect sample_policy().rate_at(none) == 3
  expect sample_policy().rate_at(12.0001) == 3
}

test "a grade includes its limit" {
  policy = sample_policy()
  expect policy.grade(0)?.name == "A"
  expect policy.grade(100)?.name == "A"
  expect policy.grade(100.0001)?.name == "B"
  expect policy.grade(300.0001) is none
}

fn refusal_with(original: Str, changed: Str) -> Text {
  _ = Policy.parse(policy_json.replace(original, changed)) catch e { return "{e}" }
  "accepted"
}

test "a policy that makes no sense is refused" {
  expect refusal_with("-18", "-30").contains("from coldest to warmest")
  expect refusal_with("-30", "-300").contains("absolute zero")
  expect refusal_with("0.01", "-0.01").contains("bands[1].rate")
  expect refusal_with("0.01", "0.00001").contains("bands[1].rate")
  expect refusal_with("0.01", "3.01").contains("the cautious rate can't be below")
  expect refusal_with("300", "100").contains("from the lowest limit to the highest")
  expect refusal_with(`"B"`, `"A"`).contains("two grades have the same name")
  expect refusal_with(`"B"`, `" "`).contains("can't be blank")
  expect refusal_with(`"bin"`, `"hold"`).contains("two rooms have the same name")
  expect refusal_with(": 30,", ": 0,").contains("reading_lasts_minutes")
  expect refusal_with(": 30,", `: 30, "grace": 5,`).contains("the name at column 32 isn't allowed")
}
