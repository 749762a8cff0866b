// Runs two groups that share a total for 100,000 ticks, while one of them always lacks its rate.
// A graph that kept every total would pass the limits on both time and memory.
import derived { Graph, Plan, Problem, Request, Work }
import tasks

const rounds = 100_000

// The values, and then the groups.
const tick = 0
const rate = 1
const total = 2
const extra = 3
const left = 0
const right = 1

// What keeps one group from its rate.
type Trouble = a_tick_apart | unset_input | failure | hung_request

type Screen { graph: Graph<Int, Int>, running: List<Request<Int, Int>>, canceled: Int = 0 }

fn Screen.new(trouble: Trouble) -> Screen {
  var plan = Plan<Int>()
  plan.live_input(tick)
  plan.derive(rate, [tick])
  plan.derive(total, [rate])
  if trouble == :unset_input { plan.input(extra) }
  if trouble == :failure { plan.derive(extra, []) }
  has_extra = trouble is :unset_input | :failure
  plan.group(left, [total])
  if has_extra { plan.group(right, [total, extra]) } else { plan.group(right, [total]) }

  (graph, work) = Graph<Int, Int>.start(plan, [(tick, 0)])
  var screen = Screen { graph, running: work.start }
  if trouble == :failure {
    request = screen.end(request => request.name == extra)
    screen.carry_out(screen.graph.reply_failed(request, "down"))
  }

  if not has_extra { screen.carry_out(screen.graph.pause(right)) }
  screen.carry_out(screen.graph.set(tick, 1))
  screen.carry_out(screen.graph.resume(right))
  screen
}

fn Screen.carry_out(edit self, work: Work<Int, Int>) {
  @canceled += work.cancel.size
  @running.retain(request => not work.cancel.any(each => each.id == request.id))
  @running.extend(work.start)
}

fn Screen.end(edit self, is_wanted: fn(Request<Int, Int>) -> Bool) -> Request<Int, Int> {
  @running.remove(@running.find_where(is_wanted) else panic("that request should be running"))
}

// Answers the oldest rate for a tick of at least `first`, and then its total, with that tick.
fn Screen.complete_set(edit self, first: Int) {
  for_rate = @end(request => request.name == rate and request.argument(tick) >= first)
  value = for_rate.argument(tick)
  @carry_out(@graph.reply(for_rate, value))
  for_total = @end(request => request.name == total)
  @carry_out(@graph.reply(for_total, value))
}

fn Screen.tick_on_show(self, group: Int) -> Int? { @graph.view(group).shown?.get(tick) }

fn play(trouble: Trouble) fails Problem<Int> {
  var screen = Screen(trouble)
  for round in 0..rounds {
    screen.carry_out(screen.graph.set(tick, round + 2))
    screen.complete_set(first: if trouble == :hung_request { 1 } else { 0 })
  }

  (on_left, on_right) = (screen.tick_on_show(left), screen.tick_on_show(right))
  is_right = match trouble {
    :a_tick_apart => on_left == rounds - 2 and on_right == rounds - 1 and screen.canceled == 0
    :hung_request => on_left is none and on_right == rounds and screen.canceled == 0
    // Right can't complete a set, so it takes each tick at once, and only it wanted rate 1.
    :unset_input | :failure => on_left == rounds and on_right is none and screen.canceled == 1
  }

  if not is_right { panic("the groups should have kept up") }
}

fn main() {
  for trouble in Trouble.all {
    began = Clock.monotonic()
    tasks.isolated(limits: tasks.Limits { cpu: :total(15s), memory: 1 << 20 }, () => play(trouble))
    Console.print("{rounds} rounds, {trouble}: {Clock.monotonic() - began}")
  }
}
