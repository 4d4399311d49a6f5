const names: List<Text> = ["unit", "point"]

test "a template puts each captured word where it's named" {
  expect parse(`site/ahu{unit}/{point}`, names).build(["3", "sat"]) == "site/ahu3/sat"
  expect parse(`{point}_{unit}/{unit}`, names).build(["3", "sat"]) == "sat_3/3"
  expect parse("outdoor_air", names).build(["3", "sat"]) == "outdoor_air"
}

test "a template's depth is its number of segments" {
  expect parse("site", names).count_segments([1, 1]) == 1
  expect parse(`site/ahu{unit}/supply_air/temp`, names).count_segments([1, 1]) == 4
}

test "a term keeps its slashes, and each adds a segment wherever it's named" {
  (source, identifier, depth) = each(
    (`site/{point}`, "site/a/b/c", 4),
    (`{point}/{point}`, "a/b/c/a/b/c", 6),
    (`{point}_{point}`, "a/b/c_a/b/c", 5),
    (`x{unit}{point}y`, "xd/ea/b/cy", 4),
    ("x", "x", 1),
  )
  expect parse(source, names).build(["d/e", "a/b/c"]) == identifier
  expect parse(source, names).count_segments([2, 3]) == depth
}

test "a template with an empty segment is refused" {
  message = {
    _ = parse(each("", "/", "/a", "a/", "a//b"), names)
    ""
  } catch mistake {
    "{mistake.message}"
  }

  expect message == "has an empty segment"
}

test "a template with a character that an identifier can't hold is refused" {
  expect parse(each("Site", "a b", "a-b", "a.b", "küche", "a\n"), names) fails Mistake { .. }
}

test "a template with an unknown or broken placeholder is refused" {
  source = each(`{zone}`, `{}`, `{unit:number}`, `{unit`, `unit}`, `{un/it}`)
  expect parse(source, names) fails Mistake { .. }
}
