// A change to a shipment's lines, and which of two changes asks less of the buyer.
import ./products { Count }

// Buckets that are taken off the line at this position, or added to it.
pub data Move { at: Size, buckets: Count }

// There's one move for each line that changes, in the order of the lines.
pub type Moves = List<Move>

// Some moves, and the stems that they take off or add.
pub data Change { moves: Moves = [], stems: i128 = 0 }

// Of two changes of as many buckets, the one with fewer stems wins, and then the one that does more
// to the earlier line.
pub fn Change.beats(self, other: Change) -> Bool {
  if @stems != other.stems { return @stems < other.stems }
  for index, move in @moves {
    rival = other.moves[index]
    if move.at != rival.at { return move.at < rival.at }
    if move.buckets != rival.buckets { return move.buckets > rival.buckets }
  }

  false
}

// Both changes together. The other one's lines all come after this one's.
pub fn Change.followed_by(self, other: Change) -> Change {
  Change { moves: @moves + other.moves, stems: @stems + other.stems }
}
