import random

// Names the servers "a", "b", "c" and so on.
fn weighing(weights: [Int]) -> List<Server> {
  List.filled_by(weights.size, i => Server { name: "{Char(u8('a' + i))}", weight: weights[i] })
}

test "servers are laid out by name, leaving out those of weight 0" {
  servers = [Server { name: "c", weight: 3 }, Server { name: "b", weight: 0 }, Server { name: "a" }]
  ring = Ring(servers, clients: 5)
  expect ring.servers == [Server { name: "a", weight: 1 }, Server { name: "c", weight: 3 }]
  expect ring.total_weight == 4
  expect ring.edges == [0, 5, 20]
}

test "the order of the list makes no difference" (weights: [u8; 8], clients: u8, seed: Int) {
  servers = weighing([1] + weights.map(weight => Int(weight)))
  var shuffled = copy servers, rng = random.new(seed)
  rng.shuffle(edit shuffled)
  expect Ring(shuffled, Int(clients) + 1) == Ring(servers, Int(clients) + 1)
}

test "input that has no balanced answer is refused" {
  expect Ring(weighing([1]), clients: each(0, -1, Int.min_value())) fails :no_clients
  expect Ring([], clients: 1) fails :no_servers
  expect Ring(weighing([0, 0]), clients: 1) fails :no_servers
  expect Ring(weighing([2, -1]), clients: 1) fails :negative_weight("b")
}

test "a name that's listed twice is refused, even with a weight of 0" {
  servers = weighing([1, 1]) + [Server { name: "a", weight: each(0, 1, 2) }]
  expect Ring(servers, clients: 1) fails :duplicate_server("a")
}

test "the circle can be as long as the largest Int, and no longer" {
  most = Int.max_value()
  expect Ring(weighing([most - 1, 1]), clients: 1).total_weight == most
  expect Ring(weighing([3, 4]), clients: most / 7).edges.last() == most
  expect Ring(weighing([most, 1]), clients: 1) fails :too_large
  expect Ring(weighing([3, 4]), clients: most / 7 + 1) fails :too_large
}

test "a problem with one server names it" {
  expect "{Problem.negative_weight("a")}" == "server a has a negative weight"
  expect "{Problem.duplicate_server("a")}" == "server a is listed more than once"
}
