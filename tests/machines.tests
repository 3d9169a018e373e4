// Machines that run several servers each, and what README.md says of their names.
import subsets { Ring, Server }

fn machine_first(machine: Int, port: Int) -> Text { "10.0.0.{machine}:{port}" }

fn port_first(machine: Int, port: Int) -> Text { "{port}/10.0.0.{machine}" }

// Returns the width, and how many clients use each number of machines.
fn machines_used(
  name_of: fn(Int, Int) -> Text,
  machines: Int,
  ports: Int,
  clients: Int,
  minimum: Int,
) -> (Int, Map<Int, Int>) {
  var machine_of = Map<Text, Int>()
  for machine in 0..machines {
    for port in 8000..8000 + ports { machine_of[name_of(machine, port)] = machine }
  }

  ring = Ring(machine_of.keys().map(name => Server { name }), clients, minimum)
  var used = Map<Int, Int>()
  for position in 0..clients {
    used.increment(Set.of(ring.subset(position).servers().map(name => machine_of[name])).size)
  }

  (ring.width, used)
}

test "names that begin with the machine leave most clients on one machine" {
  expect machines_used(machine_first, machines: 100, ports: 32, clients: 1000, minimum: 10)
    == (3, Map.of_pairs([(1, 800), (2, 200)]))
}

test "names that begin with the port give each client ten machines or more" {
  expect machines_used(port_first, machines: 100, ports: 32, clients: 1000, minimum: 10)
    == (3, Map.of_pairs([(10, 600), (11, 400)]))
}

type Count = Int where 1 <= it <= 20

test "with the port first, any fleet's clients get their minimum in machines" (
  machines: Count,
  ports: Count,
  clients: Count,
  minimum: Count,
) {
  (_, used) = machines_used(port_first, machines, ports, clients, minimum)
  expect used.keys().all(count => count >= min(minimum, machines))
}
