import ./catalog { Listing }

fn programs() -> Catalog {
  Map.of_pairs([
    ("ep", Listing { length: 1_800_000 }),
    ("ep-sub", Listing { length: 1_800_000, version_of: "ep" }),
    ("news", Listing { length: 100_000 }),
  ])
}

fn list_of(rows: Str) -> SceneList { parse("program,from,name,kind\n{rows}\n", programs()) }

fn described(outline: Outline) -> List<Text> {
  outline.scenes.map(scene => "{scene.range.from}-{scene.range.to} {scene.name} {scene.kind}")
}

test "columns and rows come in any order, and a scene runs up to its program's next" {
  text = """
    kind,name,from,program,note
    story,Harbor,1700.5,ep,after the credits
    story,,0,news,
    credits,Credits,1600,ep,
    story,Harbor,0,ep,
    """
  list = parse(text, programs())
  expect described(list["news"]) == ["0-100000  story"]
  expect described(list["ep"])
    == ["0-1600000 Harbor story", "1600000-1700500 Credits credits", "1700500-1800000 Harbor story"]
}

test "a scene's start is kept to the millisecond" {
  expect described(
    list_of("news,0.0004,a,recap\nnews,0.0006,b,story\nnews,99.999,c,titles")["news"]
  ) == ["0-1 a recap", "1-99999 b story", "99999-100000 c titles"]
}

test "a list may have only headings, or blank rows" { expect list_of(each("", ",,,")).is_empty() }

test "a name may be of any length" {
  name = "a".repeat(2_000_000)
  expect list_of("ep,0,{name},story")["ep"].scenes[0].name.size == name.size
}

test "a malformed list is refused" {
  expect parse(each("", "program,from,name\n", "program,from,kind\n"), programs()) fails Error {
    ..,
  }

  expect list_of(
    each("ep,0,a", "ep,0,a,story,b", "ep,,a,story", "ep,0:00,a,story", "ep,0,\"a,story")
  ) fails Error { .. }
}

test "a mistake in a program's scenes is refused, and names the program" {
  (rows, expected) = each(
    ("quiz,0,a,story", "quiz isn't in the catalog"),
    ("ep-sub,0,a,story", "ep-sub is a version of ep, so it can't have scenes"),
    ("news,0.001,a,story", "news has no scene from 0"),
    ("news,0,a,story\nnews,5.5,b,story\nnews,5.5004,b,story", "news has two scenes from 5.5"),
    ("news,0,a,Story", `news has a scene of the unknown kind "Story"`),
    ("news,0,a,story\nnews,5,b,", `news has a scene of the unknown kind ""`),
    ("news,0,a,recap\nnews,5,b,titles\nnews,9,c,credits", "news has no story scene"),
  )
  _ = list_of("ep,0,a,story\n{rows}") catch e {
    expect e.message == expected
    return
  }

  expect false
}

test "so is a scene that begins outside its program, by however much or little" {
  from = each("-1", "-0.0004", "99.9996", "100", "1000001", "1e30", "1e999", "-1e999", "NaN")
  _ = list_of("news,0,a,story\nnews,{from},b,story") catch e {
    expect e.message == "news has a scene from \"{from}\", which isn't inside it"
    return
  }

  expect false
}
