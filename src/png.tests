import codec

test "a picture matches one that was made with Python's zlib" {
  picture = Grid<Color> { width: 2, height: 1, cells: [colors.rgb(255, 0, 0), colors.rgb(1, 2, 3)] }
  expect codec.hex(encode(picture))
    == "89504e470d0a1a0a"
      + "0000000d49484452000000020000000108020000007b40e8dd"
      + "00000012494441547801010700f8ff00ff0000010203060b010643c56f18"
      + "0000000049454e44ae426082"
}

test "only the last block is marked as the last" {
  expect zlib_stored(List.filled(max_block_bytes, u8(7)))[2..7] == [1, 0xff, 0xff, 0, 0]

  longer = zlib_stored(List.filled(max_block_bytes + 1, u8(7)))
  expect longer[2..7] == [0, 0xff, 0xff, 0, 0]
  expect longer[7 + max_block_bytes..longer.size - 4] == [1, 1, 0, 0xfe, 0xff, 7]
}
