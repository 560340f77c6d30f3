// The imaginary spacecraft, and what it can be told to do.

pub type Degrees = Int where -180 <= it <= 180 and it != 0
pub type Frames = Int where 1 <= it <= 100

pub type Action = turn(degrees: Degrees) | photo(frames: Frames) | sample
