// All the weights that the quick decoder keeps for a strand. Each symbol has a row of likelihoods,
// and then a row for the message from each of its checks.
//
// Until the likelihoods are known, a symbol's first two rows hold the beam's forward window.
import ./lanes { load, multiplied }
import ./weights { Weights, ones }

// A data symbol's four rows, end to end, so that a check can find one without multiplying.
pub type DataRows = [F32; 64]

pub data ParityRows { likelihoods: Weights, from_own: Weights, from_next: Weights }

pub data Board {
  data: List<DataRows>,

  // This has a spare item at each end, for the first check and the last to reach past.
  parity: List<ParityRows>,
}

// No check has anything to say yet.
pub fn Board.new(data_size: Size, size: Size) -> Board {
  blank = ParityRows { likelihoods: ones, from_own: ones, from_next: ones }
  Board {
    data: List.filled(data_size, [F32(1); 64]),
    parity: List.filled(size - data_size + 2, blank),
  }
}

pub inline fn Board.set_window(edit self, position: Size, low: Weights, high: Weights) {
  if position < @data.size {
    edit rows = @data[position]
    for k in 0..16 { rows[k] = low[k] }
    for k in 0..16 { rows[16 + k] = high[k] }
  } else {
    edit rows = @parity[position - @data.size + 1]
    rows.likelihoods = low
    rows.from_own = high
  }
}

pub inline fn Board.window(self, position: Size) -> (Weights, Weights) {
  if position < @data.size {
    return (load<16>(@data[position], 0), load<16>(@data[position], 16))
  }

  rows = @parity[position - @data.size + 1]
  (rows.likelihoods, rows.from_own)
}

pub inline fn Board.set_likelihoods(edit self, position: Size, likelihoods: Weights) {
  @set_window(position, likelihoods, ones)
}

// A symbol's likelihoods times all of its messages.
pub inline fn Board.belief(self, position: Size) -> Weights {
  if position < @data.size {
    rows = @data[position]
    first = multiplied(load<16>(rows, 0), load<16>(rows, 16))
    return multiplied(first, multiplied(load<16>(rows, 32), load<16>(rows, 48)))
  }

  rows = @parity[position - @data.size + 1]
  multiplied(multiplied(rows.likelihoods, rows.from_own), rows.from_next)
}
