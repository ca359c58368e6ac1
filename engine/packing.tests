test "a word holds the same bit of 64 neighbors" {
  bits = pack(List.filled_by(64, position => position), 6)
  tile = bits.rows_of(bits.program(), 0, 64).map(plane => plane.rows[0][0])
  expect tile[0] == 0xaaaa_aaaa_aaaa_aaaa and tile[5] == 0xffff_ffff_0000_0000
}
