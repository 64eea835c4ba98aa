test "lengths are read in seconds, and other columns are ignored" {
  expect parse("title,program,length\n\"News, Late\",news,1800.5\n")
    == Map.of_pairs([("news", Listing { length: 1_800_500 })])
}

test "a length has to be in range" {
  length = each("0", "-5", "1000001", "NaN", "long", "")
  expect parse("program,length\nnews,{length}\n") fails Error { .. }
}

expect parse("program,length\nnews,5\nnews,6\n") fails Error { message: "news is listed twice" }
expect parse("program\nnews\n") fails Error { .. }

test "a version may come before its program, and keeps its own length" {
  expect parse("program,version_of,length\nep-sd,ep,1790\nep,,1800\nnews,\"\",100\n")
    == Map.of_pairs([
      ("ep-sd", Listing { length: 1_790_000, version_of: "ep" }),
      ("ep", Listing { length: 1_800_000 }),
      ("news", Listing { length: 100_000 }),
    ])
}

fn refusal(rows: Str) -> Text {
  _ = parse("program,length,version_of\n{rows}\nep,1800,\nep-sub,1800,ep\n") catch e {
    return e.message
  }

  "accepted"
}

test "a version has to be of a program, and a refusal names its row" {
  expect refusal("signed,1800,ep") == "accepted"
  expect refusal("signed,1800,film") == "signed is a version of film, which isn't in the catalog"
  expect refusal("signed,1800, ") == "signed is a version of  , which isn't in the catalog"
  expect refusal("signed,1800,ep-sub") == "signed is a version of ep-sub, which is itself a version"
  expect refusal("signed,1800,signed") == "signed is a version of signed, which is itself a version"
  expect refusal("a,1,b\nb,1,a") == "a is a version of b, which is itself a version"
}

test "a version's row is checked like any other" {
  expect refusal("signed,0,ep") == "the length of signed must be 0.001 to 1000000 seconds"
  expect refusal("ep,1800,ep-sub") == "ep is listed twice"
  expect refusal("signed,1800").contains("number of cells")
}
