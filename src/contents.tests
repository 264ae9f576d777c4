test "any span reads back, whatever order its bytes were added in" {
  bytes = List.filled_by(200_000, i => u8(i % 251))
  var contents = Contents.new()
  contents.add("a", 1_001, bytes[1_000..])
  contents.add("ab", 1, [1, 2, 3])
  contents.add("a", 1, bytes[..1_000])

  edges: [Number] = [1, 1_000, 1_001, 1_000 + chunk_bytes, 1_001 + chunk_bytes, 200_000]
  for at, first in edges {
    for last in edges[at..] {
      expect contents.read("a", Span { first, last }) == bytes[first - 1..last]
    }
  }

  contents.remove("a")
  expect contents.chunks.all().keys() == [("ab", 3)]
}
