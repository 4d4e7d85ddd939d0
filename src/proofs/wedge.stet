// Lemmas that runs which spell some steps still do when more follow.
part of wedge

proof fn runs_go_on(
  runs: [u8],
  steps: [Step24],
  more_runs: [u8],
  more_steps: [Step24],
  at: Int,
  x: Int,
) {
  require runs.is_prefix_of(more_runs), steps.is_prefix_of(more_steps)
  require spells(runs, at, steps, x), spells(more_runs, runs.size, more_steps, steps.size)
  decreases max(steps.size - x, 0)
  claim spells(more_runs, at, more_steps, x)

  if x < steps.size {
    runs_go_on(
      runs,
      steps,
      more_runs,
      more_steps,
      at + run_size(runs[at]),
      x + run_length(runs[at]),
    )
  }
}

proof fn row_follows(
  earlier: [u8],
  earlier_steps: [Step24],
  runs: [u8],
  steps: [Step24],
  at: Int,
  x: Int,
) {
  require earlier_steps.size % wedge_width == 0, spells(runs, at, steps, x)
  decreases max(steps.size - x, 0)
  claim spells(earlier + runs, earlier.size + at, earlier_steps + steps, earlier_steps.size + x)

  if x < steps.size {
    row_follows(
      earlier,
      earlier_steps,
      runs,
      steps,
      at + run_size(runs[at]),
      x + run_length(runs[at]),
    )
  }
}
