// Runs one step with the three bits of each position's number in slots 0 to 2, and with its fourth
// bit held. It returns slot 0 and the held row afterward, for the first 16 positions.
fn truth_table(operation: Operation) -> (u16, u16) {
  inputs = [u64(0xaaaa), 0xcccc, 0xf0f0, 0xff00].map(word => [[word; row_words]].list())
  loads = List.filled_by(4, at => Step { operation: :load, a: u32(at), to: u32(at) })
  steps = loads + [
    Step { operation: :hold, a: 3 },
    Step { operation, a: 0, b: 1, c: 2, to: 0 },
    Step { operation: :save, to: 1 },
    Step { operation: :emit, a: 0, to: 0 },
    Step { operation: :emit, a: 1, to: 1 },
  ]

  program = Program { steps, slot_count: 4, output_count: 2 }
  outputs = program.run(inputs.map(rows => rows[..]), 16, :rows)
  (u16(outputs[0].rows[0][0]), u16(outputs[1].rows[0][0]))
}

test "an adder writes its sum over an operand, and holds its carry" {
  expect truth_table(:add) == (0x9966, 0xee88)
  expect truth_table(:add_not_a) == (0x6699, 0xdd44)
  expect truth_table(:add_product) == (0x956a, 0xea80)
  expect truth_table(:carry) == (0xaaaa, 0xee88)
  expect truth_table(:sum) == (0x9966, 0xff00)
}

test "a choice leaves its selector held" {
  expect truth_table(:choose) == (0xaacc, 0xff00)
  expect truth_table(:choose_not_b) == (0xaa33, 0xff00)
}

test "the padding is cleared, and is never counted" {
  size = each(0, 1, 63, 64, 65, tile_size - 1, tile_size, tile_size + 1, 2 * tile_size + 70)
  steps = [Step { operation: :both_not_either, to: 1 }, Step { operation: :emit, a: 1 }]
  program = Program { steps, slot_count: 2, output_count: 1 }
  expect program.run([], size, :counts)[0].ones == size

  output = program.run([], size, :rows)[0]
  expect output.ones == size and output.rows.size == size.ceil_div(tile_size)
  expect output.rows.sum(row => count_ones(row)) == size
}
