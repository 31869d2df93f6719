import ./samples

fn listing_of(source: Source) -> Text {
  var listing = List<u8>()
  source.add_listing(piece => listing.extend(piece))
  listing.into_text() else panic("the listing isn't text")
}

test "addresses are as wide as the last instruction's" {
  (count, first) = each((1, "0"), (10, "0"), (11, " 0"), (100, " 0"), (101, "  0"))
  expect listing_of(Source(List.filled(4 * count, u8(0)))).lines()[0]
    == "00 00 0000  # {first}  nop"
}

test "a listing reads back as the same bytes" (seed: u64) {
  bytes = samples.random_program(seed)
  expect samples.from_hex(listing_of(Source(bytes))) == bytes
}
