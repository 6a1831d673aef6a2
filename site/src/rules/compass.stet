// Which way a turbine faces. Its dial has no end stops, so it can always swing another notch.

pub const notches = 8

// A facing counts notches clockwise from the storm, as seen from above.
pub type Facing = Int where 0 <= it < notches

pub const stormward: Facing = 0

// To swing right is to swing clockwise.
pub table Side | step: Int {
  left         | -1
  right        | 1
}

pub fn Side.opposite(self) -> Side {
  if self == :left { :right } else { :left }
}

pub fn turned(facing: Facing, side: Side) -> Facing {
  claim notches_between(facing, result) == 1
  claim if side == :right { result == (facing + 1) % 8 } else { facing == (result + 1) % 8 }

  (facing + side.step + notches) % notches
}

// The shorter way round the dial.
pub fn notches_between(a: Facing, b: Facing) -> Int {
  claim (result == 0) == (a == b)
  claim 0 <= result <= 4 and ((a + result) % 8 == b or (b + result) % 8 == a)

  apart = (a - b).abs()
  min(apart, notches - apart)
}

// The side that a turbine faces, which is none if it faces the storm or has its back to it.
pub table side_faced(facing: Facing) -> Side? {
  1..=3 => :right
  5..=7 => :left
  else  => none
}

// A turbine faces the side that's the shorter way round from the storm.
claim every facing: Facing {
  (side_faced(facing) is none) == (facing % 4 == 0) and every side: Side {
    if side_faced(facing) == side {
      notches_between(turned(facing, side.opposite()), stormward)
        < notches_between(facing, stormward)
    }
  }
}

expect turned(0, :right) == 1 and turned(0, :left) == 7 and turned(7, :right) == 0
expect notches_between(7, 1) == 2 and notches_between(0, 4) == 4
