// A family has two places for parents, and a question has a place for each one's answer.

pub type Seat = first | second

pub table Seat.other(self) -> Seat {
  :first  => :second
  :second => :first
}

// What each of the two parents has, if anything.
pub data BySeat<T> { first: T? = none, second: T? = none }

pub fn BySeat.at<T: Copy>(self, seat: Seat) -> T? {
  // The rules about answers go through this, so they'd miss a seat that it never read.
  claim if seat is :first { identical(result, @first) } else { identical(result, @second) }

  match seat {
    :first => @first
    :second => @second
  }
}

pub fn BySeat.has_both<T>(self) -> Bool { @first is not none and @second is not none }

pub fn BySeat.set<T>(edit self, seat: Seat, take value: T?) {
  match seat {
    :first => @first = value
    :second => @second = value
  }
}
