// Why each step's rows stay where they are as the table grows.
part of report

proof fn one_more_step(
  rows: [List<Text>],
  added: [List<Text>],
  plan: Plan,
  windows: [List<Window>],
  step: Int,
) {
  require 0 <= step < windows.size, windows.size <= plan.steps.size
  require lists_windows(rows, plan, windows[..step]),
    lists_step(added, plan.steps[step], windows[step])
  claim lists_windows(rows + added, plan, windows[..step + 1])
}
