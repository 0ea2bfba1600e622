// A frame's true position in the pass.
import ./timing { cycle_length }

// `boot` counts the satellite's restarts, and `number` is its counter with the wraps undone. Both
// are relative to what was heard: each boot's earliest valid copy is in its cycle 0.
pub data Place { boot: Int, number: Int }

pub Place is Ordered

pub fn Place.plus(self, frames: Int) -> Place { Place { ..self, number: @number + frames } }

// Nothing was sent between the two. That's never known across a restart.
pub fn Place.is_just_before(self, next: Place) -> Bool {
  @boot == next.boot and @number + 1 == next.number
}

pub fn Place.counter(self) -> u16 { u16(@number.floor_mod(cycle_length)) }

// Such as "0/1/42", for boot 0, cycle 1 and counter 42.
pub fn Place.label(self) -> Text { "{@boot}/{@number.floor_div(cycle_length)}/{@counter()}" }

expect Place { boot: 2, number: 65_578 }.label() == "2/1/42"
expect Place { boot: 0, number: -1 }.label() == "0/-1/65535"
