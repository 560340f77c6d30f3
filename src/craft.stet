// The imaginary spacecraft, and what it can be told to do.

pub type Degrees = Int where -180 <= it <= 180 and it != 0
pub type Frames = Int where 1 <= it <= 100

pub type Action = turn(degrees: Degrees) | photo(frames: Frames) | sample

// The battery is measured in watt-hours, and the memory in megabytes.
pub const battery_capacity = 1_000
pub const battery_reserve = 300
pub const memory_capacity = 2_000

pub const charge_per_minute = 2
pub const downlink_per_minute = 5

// A prediction assumes that every step runs in full, so either number may be below zero.
pub data Levels { battery: Int, free_memory: Int }

// Whether a real instrument could show these levels.
pub fn Levels.are_possible(self) -> Bool {
  0 <= @battery <= battery_capacity and 0 <= @free_memory <= memory_capacity
}

pub const starting_levels = Levels { battery: battery_capacity, free_memory: memory_capacity }

pub fn Action.energy(self) -> Size {
  match self {
    :turn(degrees) => degrees.abs().ceil_div(3)
    :photo(frames) => 2 * frames
    :sample => 250
  }
}

pub fn Action.data_size(self) -> Size {
  match self {
    :turn(_) => 0
    :photo(frames) => 20 * frames
    :sample => 400
  }
}

// Sunlight charges the battery and the downlink frees memory, whatever else is going on.
pub fn Levels.after_waiting(self, minutes: Int) -> Levels {
  Levels {
    battery: min(@battery + minutes * charge_per_minute, battery_capacity),
    free_memory: min(@free_memory + minutes * downlink_per_minute, memory_capacity),
  }
}

pub fn Levels.after_doing(self, action: Action) -> Levels {
  Levels { battery: @battery - action.energy(), free_memory: @free_memory - action.data_size() }
}
