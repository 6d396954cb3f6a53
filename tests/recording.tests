// Examples of recording uses and definitions. "b@3" is a mention of b at place 3.
import forwardrefs { Duplicate, Missing, Use }
import ./helpers { Names, define, mentions, refusal }

test "a key can be used before it's defined" {
  var table = Names.new()
  table.use("intro", 1)
  expect table.get("intro") is none and table.defined_at("intro") is none

  _ = table.define("intro", "Hello", 2)
  expect table.get("intro") == "Hello" and table.defined_at("intro") == 2
}

test "a key's uses say where they were, and in which definition" {
  var table = Names.new()
  table.use("logo", 9)
  _ = table.define("page", "Home", 2, mentions("logo@3 logo@3"))
  _ = table.define("logo", "A heron", 4)
  table.use("logo", 5)
  by = Frozen.of(Text("page"))
  expect table.uses("logo") == [Use { at: 9 }, Use { at: 3, by }, Use { at: 3, by }, Use { at: 5 }]
  expect table.uses("logo")[1].by is some(key) and table.get(key) == "Home" and key.value == "page"

  expect table.uses("page").is_empty() and table.uses("unheard of").is_empty()
}

expect "{Duplicate { key: "intro", first: 1, second: 7 }}"
  == "intro is defined at 1, and again at 7"

test "an entry that mentions nothing, or only itself, is announced at once" {
  var table = Names.new()
  expect define(edit table, "leaf", 1) == [["leaf"]]
  expect define(edit table, "list", 2, "list@2 leaf@2") == [["list"]]
}

test "the definition at the end of a chain announces all of it, from that end" {
  var table = Names.new()
  expect define(edit table, "book", 1, "page@1").is_empty()
  expect define(edit table, "page", 2, "logo@2").is_empty()
  expect table.status("book") == :waiting and table.status("logo") == :undefined
  expect define(edit table, "logo", 3) == [["logo"], ["page"], ["book"]]
  expect table.status("book") == :complete and table.status("unheard of") == :undefined
}

test "entries that refer to each other are announced together, once nothing holds them back" {
  var table = Names.new()
  expect define(edit table, "hen", 1, "nest@1 egg@1").is_empty()
  expect define(edit table, "farm", 2, "hen@2").is_empty()
  expect define(edit table, "egg", 3, "hen@3").is_empty()
  expect define(edit table, "nest", 4) == [["nest"], ["egg", "hen"], ["farm"]]
}

test "a use says whether there's an announcement still to wait for" {
  var table = Names.new()
  expect table.use("page", 1) == :undefined
  define(edit table, "page", 2, "logo@2")
  expect table.use("page", 3) == :waiting
  define(edit table, "logo", 4)
  expect table.use("page", 5) == :complete
}

test "the very same definition is refused a second time, and its mention isn't recorded again" {
  var table = Names.new()
  define(edit table, "a", 1, "b@1")
  expect refusal(() => define(edit table, "a", 1, "b@1")) == "a is defined at 1, and again at 1"
  expect table.missing() == [Missing { key: "b", places: [1] }]
  expect define(edit table, "b", 2) == [["b"], ["a"]]
  expect table.finish().keys() == ["a", "b"]
}
