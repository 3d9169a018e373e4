import random
import ./model

// Names the servers "a", "b", "c" and so on.
fn weighing(weights: [Int]) -> List<Server> {
  List.filled_by(weights.size, i => Server { name: "{Char(u8('a' + i))}", weight: weights[i] })
}

test "servers are laid out by name, leaving out those of weight 0" {
  servers = [Server { name: "c", weight: 3 }, Server { name: "b", weight: 0 }, Server { name: "a" }]
  ring = Ring(servers, clients: 5, minimum: 1)
  expect ring.servers == [Server { name: "a", weight: 1 }, Server { name: "c", weight: 3 }]
  expect ring.total_weight == 4
  expect ring.edges == [0, 5, 20]
}

test "the order of the list makes no difference" (weights: [u8; 8], clients: u8, seed: Int) {
  servers = weighing([1] + weights.map(weight => Int(weight)))
  var shuffled = copy servers, rng = random.new(seed)
  rng.shuffle(edit shuffled)
  expect Ring(shuffled, Int(clients) + 1, 3) == Ring(servers, Int(clients) + 1, 3)
}

test "input that has no balanced answer is refused" {
  expect Ring(weighing([1]), clients: each(0, -1, Int.min_value()), minimum: 1) fails :no_clients
  expect Ring(weighing([1]), clients: 1, minimum: -1) fails :negative_minimum
  expect Ring([], clients: 1, minimum: 1) fails :no_servers
  expect Ring(weighing([0, 0]), clients: 1, minimum: 1) fails :no_servers
  expect Ring(weighing([2, -1]), clients: 1, minimum: 1) fails :negative_weight("b")
}

test "a name that's listed twice is refused, even with a weight of 0" {
  servers = weighing([1, 1]) + [Server { name: "a", weight: each(0, 1, 2) }]
  expect Ring(servers, clients: 1, minimum: 1) fails :duplicate_server("a")
}

test "the circle can be as long as the largest Int, and no longer" {
  most = Int.max_value()
  expect Ring(weighing([most - 1, 1]), clients: 1, minimum: 1).total_weight == most
  expect Ring(weighing([3, 4]), clients: most / 7, minimum: 1).edges.last() == most
  expect Ring(weighing([most, 1]), clients: 1, minimum: 1) fails :too_large
  expect Ring(weighing([3, 4]), clients: most / 7 + 1, minimum: 1) fails :too_large
}

test "a problem with one server names it" {
  expect "{Problem.negative_weight("a")}" == "server a has a negative weight"
  expect "{Problem.duplicate_server("a")}" == "server a is listed more than once"
}

fn width_for(weights: [Int], clients: Int, minimum: Int) -> Int {
  Ring(weighing(weights), clients, minimum).width
}

test width_for {
  [1, 1, 1, 1], 4, 0   => 1
  [1, 1, 1, 1], 4, 2   => 2
  [1, 1, 1, 1], 2, 2   => 1
  [1, 1, 1, 1], 100, 2 => 26  // An arc that ends just where a server starts hasn't reached it.
  [7, 1, 1, 1], 10, 2  => 8   // An arc has to get past the heavy server.
  [1, 1, 0, 1], 3, 99  => 3
}

type Weight = Int where 0 <= it <= 12
type Weights = List<Weight> where it.size <= 9 and it.any(weight => weight > 0)
type Clients = Int where 1 <= it <= 16
type Minimum = Int where 0 <= it <= 10

test "the width agrees with the model" (drawn: Weights, clients: Clients, minimum: Minimum) {
  weights = drawn.map(weight => Int(weight))
  expect width_for(weights, clients, minimum) == model.narrowest_width(weights, clients, minimum)
}
