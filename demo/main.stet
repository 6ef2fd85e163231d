// A day for a water taxi that's based at Piazzale Roma. The names are real, but every measurement
// is invented.

import canals { Boat, Canal, CanalId, JunctionId, Network, Planner, TideTable }
import ../made_up

const taxi = Boat { draft: 800, height: 1400, beam: 2300 }
const midnight = Moment.epoch()

data Stretch { name: Text, from: Text, to: Text, minutes: u32, depth: i32, bridge: i32? }

fn stretch(name: Str, from: Str, to: Str, minutes: u32, depth: i32, bridge: i32?) -> Stretch {
  Stretch { name, from, to, minutes, depth, bridge }
}

const stretches = [
  stretch("Canal Grande", "Piazzale Roma", "Rialto", 18, 4000, 7000),
  stretch("Canal Grande", "Rialto", "Ca' Foscari", 8, 4500, 7500),
  stretch("Canal Grande", "Ca' Foscari", "San Marco", 12, 5000, 7000),
  stretch("Rio Novo", "Piazzale Roma", "Ca' Foscari", 8, 2000, 2250),
  stretch("Rio dei Frari", "Ca' Foscari", "Frari", 4, 550, 2600),
  stretch("Rio di San Polo", "Rialto", "Frari", 9, 1500, 1550),
  stretch("Rio de la Fenice", "San Marco", "La Fenice", 6, 850, 2000),
  stretch("Rio di Noale", "Rialto", "Fondamente Nove", 11, 1800, 2050),
  stretch("Canale di Torcello", "Fondamente Nove", "Torcello", 35, 700, none),
]

fn landing(edit network: Network, name: Str) -> JunctionId {
  network.find_landing(name) else network.add_landing(name)
}

fn venice() -> Network {
  var network = Network.new()
  for each_stretch in stretches {
    Stretch { name, from, to, minutes, depth, bridge } = each_stretch
    (a, b) = (landing(edit network, from), landing(edit network, to))
    canal = Canal { name, from: a, to: b, seconds: 60 * minutes, width: 5000, depth, bridge }
    _ = network.add_canal(canal)
  }

  network
}

fn clock(time: Moment) -> Text {
  minutes = (time - midnight) / 1m
  "{(minutes / 60).zero_pad(2)}:{(minutes % 60).zero_pad(2)}"
}

// Draws 64 columns, with a # in each one that passes the test.
fn print_bar(label: Str, is_marked: fn(Int) -> Bool) {
  bar = List.filled_by(64, column => if is_marked(column) { "#" } else { "." }).join("")
  Console.print("  {label.pad_end(17)}{bar}")
}

fn print_levels(planner: Planner) {
  Console.print("Levels of water, from {planner.scale.lowest} to {planner.scale.highest()} mm")
  for place in planner.network.landings {
    levels = planner.levels_at(place.junction)
    print_bar(place.name, level => (levels >> level) & 1 == 1)
  }
}

fn print_windows(planner: Planner, destination: JunctionId, tides: TideTable) {
  windows = planner.departure_windows(destination, tides)
  times = windows.map(window => "{clock(window.first)}-{clock(window.last)}")
  Console.print("  Leave at {if times.is_empty() { "no time today" } else { times.join(", ") }}")
}

fn print_route(planner: Planner, destination: JunctionId, tides: TideTable, departure: Moment) {
  route = planner.route(destination, tides, departure)
    else return Console.print("  {clock(departure)}        no route")

  names = route.legs.map(leg => planner.network.canal(leg.canal).name)
  Console.print("  {clock(departure)}-{clock(route.arrival)}  {names.join(", ")}")
}

fn print_plans(planner: Planner, destination: JunctionId, tides: TideTable) {
  print_windows(planner, destination, tides)
  for hour in [3, 6, 9, 12] {
    print_route(planner, destination, tides, midnight + 1h * hour)
  }
}

fn main() {
  var network = venice()
  base = landing(edit network, "Piazzale Roma")
  frari = landing(edit network, "Frari")
  tides = made_up.tides(midnight, 1)
  var planner = Planner.new(network, taxi, tides.scale(), base)
  print_levels(planner)

  Console.print("\nTo the Frari")
  print_plans(planner, frari, tides)

  Console.print("\nWith the Rio dei Frari closed for dredging")
  rio = network.canals.find_where(canal => canal.name == "Rio dei Frari") else panic("it's listed")
  planner.close(CanalId(rio))
  print_plans(planner, frari, tides)
}
