#!/bin/sh
# Releases a program that adds the package, as a user would. Its values are floats, for which the
# package's claims can't be proved, so this fails if a user's release ever has to prove them.
set -eu
package=$PWD
folder=$(mktemp -d)
trap 'rm -rf "$folder"' EXIT
stet new "$folder/user" tool empty
cd "$folder/user"
stet add "$package" acme/derived
cat > src/main.stet <<'END'
import acme/derived { Graph, Plan }

fn main() {
  var plan = Plan<Text>()
  plan.input("side")
  plan.derive("area", ["side"])
  plan.group("square", ["area"])
  var (graph, work) = Graph<Text, F64>.start(plan, [("side", 1.5)])
  for request in work.start { _ = graph.reply(request, request.argument("side").powi(2)) }
  if graph.view("square").shown is some(shown) { Console.print("{shown.get("area")}") }
}
END
stet release
test "$(out/main)" = 2.25
