// A shop's page that uses the package. Each request runs in a task of its own against a slow
// pretend server, while a visitor changes the country.
import derived { Graph, Plan, Request, Work }
import tasks

type Name = country | regions | currency | prices | map | page

fn shop_plan() -> Plan<Name> {
  var plan = Plan<Name>()
  plan.input(:country)
  plan.derive(:regions, [:country])
  plan.derive(:currency, [:country])
  plan.derive(:prices, [:currency])
  plan.derive(:map, [:country])
  plan.group(:page, [:regions, :prices, :map])
  plan
}

type Reply = found(Text) | failed(Text)

// Stands for a call to a server. Returns none if it's canceled.
fn fetch(request: Request<Name, Text>) -> Reply? {
  subject = request.argument(if request.name == :prices { :currency } else { :country })
  (delay, answer) = match request.name {
    :regions => (100ms, "regions of {subject}")
    :currency => (50ms, if subject == "Peru" { "soles" } else { "euros" })
    :prices => (150ms, "prices in {subject}")
    :map => (300ms, "map of {subject}")
    :country | :page => panic("only a derived value is requested")
  }

  if tasks.sleep(delay) is not :woke { return none }
  if subject == "Atlantis" and request.name == :map { :failed("not found") } else { :found(answer) }
}

// The tasks share one graph, along with the work that it has asked for.
shared port Shop = ShopState { choose, finish, next_request, next_line, is_running }

const changed = tasks.Notify.new()

type ShopState {
  graph: Graph<Name, Text>,
  to_start: Deque<Request<Name, Text>> = Deque(),
  running: Set<Int> = Set(),
  to_print: Deque<Text> = Deque(),
}

fn ShopState.new() -> ShopState {
  (graph, work) = Graph<Name, Text>.start(shop_plan(), [(:country, "France")])
  var state = ShopState { graph }
  state.carry_out(work)
  state
}

fn ShopState.choose(edit self, take country: Text) {
  @to_print.push_back("> {country}")
  @carry_out(@graph.set(:country, country) catch e { panic("{e}") })
}

fn ShopState.finish(edit self, request: Request<Name, Text>, take reply: Reply) {
  @running.swap_remove(request.id)
  @carry_out(match reply {
    :found(value) => @graph.reply(request, value)
    :failed(why) => @graph.reply_failed(request, why)
  })
}

fn ShopState.carry_out(edit self, work: Work<Name, Text>) {
  for request in work.cancel {
    @running.swap_remove(request.id)
    @to_print.push_back("  (canceled {request.name})")
  }

  for request in work.start {
    @running.add(request.id)
    @to_start.push_back(request)
  }

  for group in work.redraw { @to_print.push_back(draw(@graph, group)) }
  changed.wake_all()
}

fn ShopState.next_request(edit self) -> Request<Name, Text>? { @to_start.pop_front() }
fn ShopState.next_line(edit self) -> Text? { @to_print.pop_front() }
fn ShopState.is_running(self, id: Int) -> Bool { @running.has(id) }

fn draw(graph: Graph<Name, Text>, group: Name) -> Text {
  view = graph.view(group) catch e { panic("{e}") }
  var line = "  nothing yet"
  if view.shown is some(shown) {
    line = "  {shown.get(:country)}: {shown.get(:regions)}, {shown.get(:prices)}, {shown.get(:map)}"
  }

  if not view.pending.is_empty() { line.add("  waiting for {view.pending}") }
  for (name, why) in view.failed { line.add("  {name} failed: {why}") }
  line
}

// Runs a request until it ends, or the graph cancels it.
fn run(request: Request<Name, Text>) {
  reply = tasks.cancel_when(
    () => fetch(request),
    () => {
      _ = changed.wait_until(forever, () => not Shop.is_running(request.id))
    },
  )

  if reply is some(ended) { Shop.finish(request, ended) }
}

// The visitor chooses each country after its pause.
const visit: List<(Duration, Text)> = [
  (400ms, "Peru"),
  (125ms, "Spain"),
  (400ms, "Atlantis"),
  (400ms, "Spain"),
]

fn browse() {
  for (pause, country) in visit {
    _ = tasks.sleep(pause)
    Shop.choose(country)
  }

  _ = tasks.sleep(400ms)
}

fn serve_requests() {
  tasks.workers(() => changed.wait_for_item(() => Shop.next_request()), request => run(request))
}

fn print_lines() {
  while changed.wait_for_item(() => Shop.next_line()) is :ok(line) { Console.print(line) }
}

fn main() {
  with Shop = ShopState() { _ = tasks.race(browse, serve_requests, print_lines) }
}
