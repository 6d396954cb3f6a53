// The proofs are for text and numbers. This tries the kinds of type that a real importer has.
import forwardrefs { Mention, Table }

data Id { kind: Text, number: Int }

Id is Ordered

unique type Mesh { scale: F64 }

test "keys can be records, locations can be tuples, and values needn't be copyable" {
  var table = Table<Id, Mesh, (Text, Int)>.new()
  body = Id { kind: "body", number: 2 }
  wheel = Id { kind: "wheel", number: 1 }
  table.use(wheel, ("scene", 1))
  mentions: List<Mention<Id, (Text, Int)>> = [Mention { key: wheel, at: ("car", 9) }]
  expect table.define(body, Mesh { scale: 2.0 }, ("car", 8), mentions).is_empty()
  expect table.missing().map(missing => missing.places) == [[("car", 9), ("scene", 1)]]
  expect table.define(wheel, Mesh { scale: 0.5 }, ("parts", 3)) == [[wheel], [body]]
  expect table.finish().map((_, mesh) => mesh.scale) == [2.0, 0.5]
}

test "float locations are sorted whatever order they come in, with a NaN last" {
  nan = 0.0 / 0.0
  var table = Table<Int, Int, F64>.new()
  for at in each([2.0, nan, 1.0], [1.0, nan, 2.0], [nan, 2.0, 1.0]) { table.use(0, at) }
  expect "{table.missing()[0].places}" == "[1, 2, NaN]"
}

test "locations that each hold a NaN tie, and stay in the order that they were recorded" {
  nan = 0.0 / 0.0
  var table = Table<Int, Int, (Int, F64)>.new()
  for line in [2, 1, 3] { table.use(0, (line, nan)) }
  expect table.missing()[0].places.map(place => place.0) == [2, 1, 3]
}

test "a step's place is the one that `missing` lists first, even among zeros and NaNs" {
  floats = [0.0, -0.0, 0.0 / 0.0, -1.0]
  places = [(1, each(floats)), (each(0, 1), each(floats)), (each(0, 1), each(floats))]
  var table = Table<Int, Int, (Int, F64)>.new()
  _ = table.define(0, 0, (0, 0.0), places.map(at => Mention { key: 1, at }))
  (step, listed) = (table.why_waiting(0)[0].at, table.missing()[0].places[0])
  expect step.0 == listed.0 and step.1.bits() == listed.1.bits()
}
