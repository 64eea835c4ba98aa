test "lengths are read in seconds, and other columns are ignored" {
  expect parse("title,program,length\n\"News, Late\",news,1800.5\n")
    == Map.of_pairs([("news", 1_800_500)])
}

test "a length has to be in range" {
  length = each("0", "-5", "1000001", "NaN", "long", "")
  expect parse("program,length\nnews,{length}\n") fails Error { .. }
}

expect parse("program,length\nnews,5\nnews,6\n") fails Error { message: "news is listed twice" }
expect parse("program\nnews\n") fails Error { .. }
