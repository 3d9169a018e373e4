// A program that uses the package. Five clients each choose their own servers, the load adds up,
// and then a server joins.
import random
import subsets { Ring, Server, Subset }

const clients = 5
const minimum = 2

fn describe(subset: Subset) -> Text {
  subset.shares.map(share => "{share.server} {share.parts}/{subset.total_parts}").join(", ")
}

// This is all that a client has to do. It needs nothing from the others.
fn subset_for(position: Int, servers: [Server]) -> Subset {
  Ring(servers, clients, minimum).subset(position)
}

fn main() {
  var servers: List<Server> = [
    Server { name: "ash", weight: 2 },
    Server { name: "birch" },
    Server { name: "cedar", weight: 2 },
    Server { name: "elm" },
    Server { name: "fir" },
    Server { name: "oak" },
  ]

  fleet = List.filled_by(clients, position => subset_for(position, servers))
  for position, subset in fleet { Console.print("client {position}: {describe(subset)}") }

  Console.print("\nAll clients together:")
  all_parts = fleet.sum(subset => subset.total_parts)
  for server in servers {
    parts = fleet.sum(subset => subset.parts_of(server.name))
    Console.print("{server.name}, of weight {server.weight}, gets {parts}/{all_parts}")
  }

  var rng = random.new(1)  // A real client would use a seed of its own.
  picks = List.filled_by(8, _ => "{fleet[1].pick(rng.next())}")
  Console.print("\nClient 1 sends to: {picks.join(" ")}")

  Console.print("\nAfter pine joins:")
  servers.push(Server { name: "pine", weight: 2 })
  for position, before in fleet {
    changes = subset_for(position, servers).changes_from(before.servers())
    Console.print("client {position} opens {changes.open} and closes {changes.close}")
  }
}
