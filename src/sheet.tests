fn sheet_with(name: Str) -> Sheet {
  Sheet {
    headings: ["name", "time"],
    rows: [[:words(name), :millis(3_725_350)], [:words("b"), :millis(60_000)]],
  }
}

expect sheet_with("a").aligned() == "name       time\na     1:02:05.3\nb        1:00.0\n"
expect sheet_with("a,z").csv() == "name,time\n\"a,z\",3725.35\nb,60\n"

test "a name can't control a terminal or a spreadsheet" {
  expect not sheet_with("\u{1b}[2J").aligned().contains("\u{1b}")
  expect csv.rows(sheet_with("=1+1").csv(), ',')[1][0] == "'=1+1"
}
