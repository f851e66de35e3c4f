// Why each step's rows stay where they are as the table grows.
part of report

proof fn one_more_step(
  rows: [List<Text>],
  added: [List<Text>],
  plan: Plan,
  windows: [List<Window>],
  step: Int,
) {
  require 0 <= step < windows.size, windows.size <= plan.steps.size
  require lists_windows(rows, plan, windows[..step]),
    lists_step(added, plan.steps[step], windows[step])
  claim lists_windows(rows + added, plan, windows[..step + 1])

  prove every done in 0..step + 1 {
    rows_above(windows[..step + 1], done) == rows_above(windows[..step], done)
  }

  prove rows_above(windows[..step + 1], step + 1) == rows.size + added.size
  prove every done in 0..step { rows_above(windows[..step], done + 1) <= rows.size }
}
