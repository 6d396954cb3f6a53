test "a link that's like the one before takes two bytes, however large its numbers" {
  var links = ForwardLinks.new(), run = links.add_node()
  for to in 50_000..51_000 { links.add(0, edit run, Link { to, use_count: 1_000_000 }) }
  expect links.bytes.size == 2 * 1000 + 4
}
