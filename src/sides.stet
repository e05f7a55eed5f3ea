// The two people whose copies are merged, and values that each of them has one of.

pub type Side = ours | theirs

pub table Side.other(self) -> Side {
  :ours   => :theirs
  :theirs => :ours
}

pub data Both<T> { ours: T, theirs: T }

pub fn Both.by<T>(value_of: fn(Side) -> T) -> Both<T> {
  Both { ours: value_of(:ours), theirs: value_of(:theirs) }
}

pub fn Both.of(self, side: Side) -> edit T {
  if side is :ours { @ours } else { @theirs }
}

pub fn Both.map<T, U>(self, convert: fn(T) -> U) -> Both<U> {
  Both { ours: convert(@ours), theirs: convert(@theirs) }
}
