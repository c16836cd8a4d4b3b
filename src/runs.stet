// Finds the runs in a row: the stretches of neighbors that have one verdict.
import masks
import cpu/simd512
import ./change { Verdict }

// Where a run starts, given the column after each run's last.
pub spec fn run_start(ends: [u32], run: Int) -> Int {
  if 0 < run <= ends.size { ends[run - 1] } else { 0 }
}

// Whether these are the ends of a row's first runs, each as long as it can be.
pub spec fn are_run_ends(ends: [u32], verdicts: [Verdict]) -> Bool {
  every run, end in ends {
    run_start(ends, run) < end <= verdicts.size
      and is_even(verdicts, run_start(ends, run), end)
      and (end == verdicts.size or verdicts[end] != verdicts[end - 1])
  }
}

pub spec fn is_even(verdicts: [Verdict], start: Int, end: Int) -> Bool {
  0 <= start < end <= verdicts.size and every x in start..end { verdicts[x] == verdicts[start] }
}

// Whether `ends` has the end of each run that stops before `column`.
spec fn has_ends_before(ends: [u32], verdicts: [Verdict], column: Int) -> Bool {
  are_run_ends(ends, verdicts) and is_even(verdicts, run_start(ends, ends.size), column)
}

// Lists the column after each run's last.
pub simd fn find_ends(verdicts: [Verdict], edit ends: List<u32>) {
  require verdicts.size > 0
  claim are_run_ends(ends, verdicts) and run_start(ends, ends.size) == verdicts.size

  simd512.enable()

  ends.clear()
  var column: Size = 1
  while column + 64 <= verdicts.size {
    invariant has_ends_before(ends, verdicts, column)

    window = verdicts[column - 1..column + 64]
    var changes = masks.bitmask_x64(k => window[k] != window[k + 1])
    spec var from = 0
    while changes != 0 {
      invariant 0 <= from <= 64 and has_ends_before(ends, verdicts, column + from)
      invariant every k in 0..64 {
        has_bit(changes, k) == (k >= from and verdicts[column + k - 1] != verdicts[column + k])
      }

      end = column + masks.first_set_bit(changes)

      proof no_run_ends(ends, verdicts, column + from, end)
      ends.push(u32(end))
      spec from = end - column + 1
      changes = masks.clear_first_set_bit(changes)
    }

    column += 64
  }

  for rest in column..verdicts.size {
    invariant has_ends_before(ends, verdicts, rest)

    if verdicts[rest] != verdicts[rest - 1] { ends.push(u32(rest)) }
  }

  ends.push(u32(verdicts.size))
}

proof fn no_run_ends(ends: [u32], verdicts: [Verdict], from: Int, to: Int) {
  require has_ends_before(ends, verdicts, from), from <= to <= verdicts.size
  require every x in from..to { verdicts[x - 1] == verdicts[x] }
  decreases to - from
  claim has_ends_before(ends, verdicts, to)

  if from < to { no_run_ends(ends, verdicts, from, to - 1) }
}
