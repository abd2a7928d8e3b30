import codec

test "an archive has the same bytes as the one that Python's zipfile writes" {
  expected = [
    "504b0304140000000000000021003e8d040e02000000020000000100000061c3a9504b030414000000000000",
    "00210067ba8eeb030000000300000003000000622f6378797a504b01021400140000000000000021003e8d04",
    "0e020000000200000001000000000000000000000000000000000061504b0102140014000000000000002100",
    "67ba8eeb0300000003000000030000000000000000000000000021000000622f63504b050600000000020002",
    "0060000000450000000000",
  ]
  entries = [Entry { name: "a", text: "é" }, Entry { name: "b/c", text: "xyz" }]
  expect codec.hex(write_zip(entries)) == expected.join("")
}
