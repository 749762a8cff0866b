import sim
import system { FakeLog, FakeStdout }

with Console = FakeStdout.new(), Log = FakeLog.new()

const pages: List<Text> = [
  "nothing yet",
  "France: regions of France, prices in euros, map of France",
  "Peru: regions of Peru, prices in soles, map of Peru",
  "Spain: regions of Spain, prices in euros, map of Spain",
]

// What was on the page each time it was drawn, without the notes.
fn drawn(output: Str) -> List<Text> {
  lines =
    output.lines().filter(line => not line.starts_with(">") and not line.contains("(canceled"))
  lines.map(line => line.trim().cut_text("  ").0)
}

test "the visitor sees France and then Spain, and is told what failed" {
  sim.set_max_delay(0ms)
  _ = main()
  output = Console.out.utf8_lossy()
  var seen = drawn(output)
  seen.dedup()
  expect seen == [pages[0], pages[1], pages[3]]
  expect output.contains("(canceled map)") and output.contains("map failed: not found")
}

test "countries are never mixed, however the tasks take turns" {
  _ = simulate(() => main())
  for page in drawn(Console.out.utf8_lossy()) { expect pages.has(page) }
}
