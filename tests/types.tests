// The proofs are for text and numbers. This tries the kinds of type that a real importer has.
import forwardrefs { Mention, Table }

data Id { kind: Text, number: Int }

Id is Ordered

unique type Mesh { scale: F64 }

test "keys can be records, locations can be tuples, and values needn't be copyable" {
  var table = Table<Id, Mesh, (Text, Int)>.new()
  body = Id { kind: "body", number: 2 }
  wheel = Id { kind: "wheel", number: 1 }
  table.use(wheel, ("scene", 1))
  mentions: List<Mention<Id, (Text, Int)>> = [Mention { key: wheel, at: ("car", 9) }]
  expect table.define(body, Mesh { scale: 2.0 }, ("car", 8), mentions).is_empty()
  expect table.missing().map(missing => missing.places) == [[("car", 9), ("scene", 1)]]
  expect table.define(wheel, Mesh { scale: 0.5 }, ("parts", 3)) == [[wheel], [body]]
  expect table.finish().map((_, mesh) => mesh.scale) == [2.0, 0.5]
}
