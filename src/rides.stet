// The five rides, and the shapes of their frames.
import ./frame { Frame, Kind, Member }
import ./wood { Wood }

// They're listed from west to east. The visitors are for a week when the ride is at its best.
pub table Ride   | letter: Str | title: Str       | visitors: Size {
  swingboats     | "S"         | "Swingboats"     | 25
  carousel       | "C"         | "Carousel"       | 30
  helter_skelter | "H"         | "Helter-skelter" | 35
  wheel          | "W"         | "Big Wheel"      | 45
  coaster        | "R"         | "Roller Coaster" | 60
}

// The columns that have posts, for each tier from the top down. A beam joins each post to the next.
fn Ride.tiers(self) -> List<List<Size>> {
  match self {
    :swingboats => [[0, 2, 4]]
    :carousel => [[1, 3], [0, 2, 4]]
    :helter_skelter => [[0, 2], [0, 2], [0, 2]]
    :wheel => [[1, 3], [0, 2, 4], [0, 2, 4]]
    :coaster => [[1, 3], [0, 2, 4], [0, 2, 4, 6, 8]]
  }
}

// Where a member is in its frame. Tier 0 is the top one, and a post's two columns are the same.
pub data Piece { kind: Kind, tier: Size, left: Size, right: Size }

// The ride's members, in the order that they'd be read off a drawing.
pub fn Ride.shape(self) -> List<Piece> {
  var shape = List<Piece>()
  for tier, columns in @tiers() {
    for at in 1..columns.size {
      shape.push(Piece { kind: :beam, tier, left: columns[at - 1], right: columns[at] })
    }

    for column in columns {
      shape.push(Piece { kind: :post, tier, left: column, right: column })
    }
  }

  shape
}

fn Piece.rests_on(self, other: Piece) -> Bool {
  match @kind {
    :beam => other.kind == :post and other.tier == @tier and @left <= other.left <= @right
    :post => other.kind == :beam and other.tier == @tier + 1 and other.left <= @left <= other.right
  }
}

// The ride's members, all standing, with the strength that `strength_of` gives for each index.
pub fn Ride.members(self, strength_of: fn(Size) -> Size) -> List<Member> {
  shape = @shape()
  List.filled_by(shape.size, at => {
    var rests_on = List<Size>()
    for below, other in shape {
      if shape[at].rests_on(other) { rests_on.push(below) }
    }

    Member { kind: shape[at].kind, rests_on, wood: Wood.weathered(strength_of(at)) }
  })
}

// New timber is this much stronger than its place in the frame needs.
const safety_margin = 5

// The frame as it was when the park was new.
pub fn Ride.as_built(self) -> Frame {
  needed = Frame(@members(_ => 0)).loads_to_open()
  Frame(@members(at => needed[at] + safety_margin))
}

// Names one member in the park.
pub data MemberId { ride: Ride, at: Size }

// Players count from 1, so the Carousel's top beam is C1.
pub fn MemberId.label(self) -> Text { "{@ride.letter}{@at + 1}" }

pub fn MemberId.strength_when_new(self) -> Size { @ride.as_built().members[@at].wood.strength }

pub fn Ride.member_ids(self) -> List<MemberId> {
  List.filled_by(@shape().size, at => MemberId { ride: self, at })
}

// Every post and beam in the park, in the board's order.
pub const all_members = Ride.all.flat_map(ride => ride.member_ids())
