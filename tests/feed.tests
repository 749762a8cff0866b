// Drives a graph for the tests that give examples. A request is known by a label, such as "map FR",
// and work is described by what it cancels and starts, as in "-map FR, +map PE".
import derived { Graph, Plan, Request, Work }

pub type Name =
  | country
  | tick
  | zoom
  | size
  | map
  | regions
  | currency
  | prices
  | chart
  | rate
  | total
  | news
  | caption
  | page
  | till
  | ticker
  | panel
  | atlas
  | paper
  | left
  | right

// The graph, every request that it has made, and what the last call redrew.
pub data Feed { graph: Graph<Name, Text>, requests: List<Request<Name, Text>>, redrawn: List<Name> }

// A page with a map, and with prices that depend on a live tick.
pub fn page_plan() -> Plan<Name> {
  var plan = Plan<Name>()
  plan.input(:country)
  plan.live_input(:tick)
  plan.derive(:map, [:country])
  plan.derive(:prices, [:country, :tick])
  plan.group(:page, [:map, :prices])
  plan
}

pub fn with_ticker() -> Plan<Name> {
  var plan = page_plan()
  plan.group(:ticker, [:prices])
  plan
}

// Two groups share a total, which needs a rate, which needs a live tick.
pub fn total_plan() -> Plan<Name> {
  var plan = Plan<Name>()
  plan.live_input(:tick)
  plan.derive(:rate, [:tick])
  plan.derive(:total, [:rate])
  plan.group(:left, [:total])
  plan.group(:right, [:total])
  plan
}

pub const first_inputs: List<(Name, Text)> = [(:country, "FR"), (:tick, "0")]

pub fn Feed.new(plan: Plan<Name>, inputs: [(Name, Text)] = first_inputs) -> Feed {
  (graph, work) = Graph<Name, Text>.start(plan, inputs)
  Feed { graph, requests: work.start, redrawn: work.redraw }
}

pub fn loaded(plan: Plan<Name>) -> Feed {
  var feed = Feed(plan)
  _ = feed.answer("map FR")
  _ = feed.answer("prices FR 0")
  feed
}

pub fn label(request: Request<Name, Text>) -> Text {
  arguments = Name.all.filter(name => request.has(name)).map(name => request.argument(name))
  "{request.name} {arguments.join(" ")}"
}

// Keeps the requests that were started, and describes the work.
pub fn Feed.note(edit self, work: Work<Name, Text>) -> Text {
  @requests.extend(work.start)
  @redrawn = work.redraw
  (work.cancel.map(each => "-{label(each)}") + work.start.map(each => "+{label(each)}")).join(", ")
}

// The last request that had this label.
pub fn Feed.request(self, wanted: Str) -> Request<Name, Text> {
  @requests.last_where(request => label(request) == wanted) else panic("{wanted} wasn't requested")
}

pub fn Feed.set(edit self, name: Name, value: Str) -> Text { @note(@graph.set(name, value)) }

pub fn Feed.set_all(edit self, inputs: [(Name, Text)]) -> Text { @note(@graph.set_all(inputs)) }

pub fn Feed.reply(edit self, wanted: Str, value: Str) -> Text {
  @note(@graph.reply(@request(wanted), value))
}

// Answers a request with its own label.
pub fn Feed.answer(edit self, wanted: Str) -> Text { @reply(wanted, wanted) }

pub fn Feed.reply_failed(edit self, wanted: Str, why: Str) -> Text {
  @note(@graph.reply_failed(@request(wanted), why))
}

pub fn Feed.retry(edit self, group: Name) -> Text { @note(@graph.retry(group)) }

pub fn Feed.pause(edit self, group: Name) -> Text { @note(@graph.pause(group)) }

pub fn Feed.resume(edit self, group: Name) -> Text { @note(@graph.resume(group)) }

pub fn Feed.shown(self, group: Name) -> Text {
  shown = @graph.view(group).shown else return "nothing"
  Name.all.filter(name => shown.has(name)).map(name => shown.get(name)).join(", ")
}

pub fn Feed.is_current(self, group: Name) -> Bool { @graph.view(group).is_current }
