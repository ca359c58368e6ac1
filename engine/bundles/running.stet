// Runs a bundle's circuit on the machine, for one batch or for all of them.

part of bundles

// The program whose outputs are the wires.
pub fn Bundle.program(self) -> Program {
  claim @is_program_for(@wires, result)

  schedule.compile(@circuit, @wires)
}

// Runs one of this bundle's programs on a part of a batch, which starts at a tile.
fn Bundle.run(self, program: Program, start: Size, end: Size, goal: Goal) -> List<Output> {
  require start % tile_size == 0, start < end, @batch_at(start).1 + end - start <= batch_size(@size)
  claim every wires: List<Wire> {
    if @is_program_for(wires, program) {
      @gives(wires, start, end, result) and (goal is :counts or are_kept(result))
    }
  }

  (batch, first) = @batch_at(start)
  inputs = @planes.map(plane => plane.batches.value[batch][first / tile_size..])
  prove every position in start..end {
    machine.bits_at(inputs, position - start) == @state_at(position).inputs
  }

  program.run(inputs, end - start, goal)
}

// Runs the bundle's own program on a part of a batch, which starts at a tile.
internal fn Bundle.rows_of(self, program: Program, start: Size, end: Size) -> List<Output> {
  proved require @is_program_for(@wires, program)
  claim result.size == @wires.size and are_kept(result)
  claim every output in result { output.is_complete(end - start) }
  claim every position in start..end {
    machine.number_in(result, position - start) == @number(position)
  }

  @run(program, start, end, :rows)
}

fn Bundle.run_all(self, wires: [Wire], goal: Goal) -> List<List<Output>> {
  claim are_batches(result, @size, wires.size)
  claim goal is :counts or every outputs in result { are_kept(outputs) }
  claim every position in 0..@size {
    every number, wire in wires {
      batches_have(result, @size, number, position) == @state_at(position).is_on(wire)
    }
  } by {
    unfold batches_have(result, @size, number, position)
  }

  program = schedule.compile(@circuit, wires)
  map_batches(@size, (start, end) => @run(program, start, end, goal))
}
