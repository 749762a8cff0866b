// Times calls that have little to do in a large graph. The limits leave room for a busy machine,
// and a call whose time is quadratic misses them by far.
import derived { Graph, Plan, Request }

fn expect_within(limit: Duration, took: Duration, title: Str) {
  Console.print("{title}: {took}")
  if took > limit {
    panic("{title} should take at most {limit}, and took {took}")
  }
}

fn numbers(count: Int, first: Int = 0) -> List<Int> { List.filled_by(count, at => first + at) }

// A total needs many live prices. The ticker has just that, and the page waits for a chart too.
fn shared_total() -> Duration {
  prices = numbers(20_000)
  (total, chart, ticker, page) = (-1, -2, 0, 1)
  var plan = Plan<Int>()
  for price in prices { plan.live_input(price) }
  plan.derive(total, prices)
  plan.derive(chart, [total])
  plan.group(ticker, [total])
  plan.group(page, [total, chart])

  began = Clock.monotonic()
  var (graph, work) = Graph<Int, Int>.start(plan, prices.map(price => (price, 0)))
  var running = work.start, started = running.size
  for round in 1..=30 {
    first_chart = running.first_where(request => request.name == chart)?.id
    for step in 0..if round % 5 == 0 { 3 } else { 2 } {
      work = if step == 0 {
        graph.set_all(prices.map(price => (price, round)))
      } else {
        at = running.find_where(each => if step == 1 {
          each.name == total
        } else {
          each.id == first_chart
        })

        request = running.remove(at else panic("that request should be running"))
        graph.reply(request, request.argument(if step == 1 { prices[0] } else { total }))
      }

      if not work.cancel.is_empty() { panic("nothing should be canceled") }
      running.extend(work.start)
      started += work.start.size
    }
  }

  if started != 37 { panic("37 requests should start") }
  Clock.monotonic() - began
}

fn main() {
  expect_within(5s, shared_total(), "two groups that share a total of 20,000 prices")
}
