// The cinders, which start the day loose and get faster wherever a sled packs them.
import ./rider { Kilograms }

// A square meter of the hill.
pub data Cell { x: Int, y: Int }

// Friction is in millionths of the weight that presses on the ground.
pub const loose_friction = 240_000
pub const glazed_friction = 40_000

// The kilograms that have to cross a cell to take it halfway from loose to glazed.
const half_packed_load = 170

// Beyond this a cell gets no faster. It's many times what a day's riders weigh.
const full_load = 20_000

// For each cell, the total weight of the sleds that have crossed it.
pub type Ground { pub readonly loads: Map<Cell, Int> = Map() }
  claim every _, load in @loads { load > 0 }

pub fn Ground.new() -> Ground {
  claim every cell: Cell { result.load(cell) == 0 }

  Ground {}
}

pub fn Ground.load(self, cell: Cell) -> Int { @loads.get(cell) else 0 }

pub fn Ground.friction(self, cell: Cell) -> Int { friction_after(@load(cell)) }

pub fn friction_after(load: Int) -> Int {
  require load >= 0
  claim glazed_friction <= result <= loose_friction
  claim (result == loose_friction) == (load == 0)

  span = loose_friction - glazed_friction
  glazed_friction + span * half_packed_load / (half_packed_load + min(load, full_load))
}

// Sends a sled over these cells.
pub fn Ground.pack(edit self, crossed: Set<Cell>, weight: Kilograms) {
  claim every cell: Cell {
    @load(cell) == old @load(cell) + if crossed.has(cell) { weight } else { 0 }
  }

  for cell in crossed { @loads[cell] = @load(cell) + weight }
}

// More weight never slows a cell, and each sled makes it strictly faster until it's fully packed.
pub proof fn every_sled_speeds_it_up(before: Int, after: Int, weight: Kilograms) {
  require before >= 0, after == before + weight
  claim friction_after(after) <= friction_after(before)
  claim if before + weight <= full_load { friction_after(after) < friction_after(before) }
}
