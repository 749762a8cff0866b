// A helper that the scripts here share. It has no main, so it isn't run itself.
import derived { Graph, Request }

// Answers these requests, and those that they lead to. Returns how many there were.
pub fn answer_all(
  edit graph: Graph<Int, Int>,
  take first: List<Request<Int, Int>>,
  value: Int,
) -> Int {
  var waiting = first, count = 0
  while waiting.pop() is some(request) {
    waiting.append(graph.reply(request, value).start)
    count += 1
  }

  count
}
