// Lays out every coalition as a square in a grid. Half of the voters pick the column and the others
// pick the row, each sorted by weight, so the coalitions that pass gather at the top right.
import ../rules/game { Game, Tally }

// How one half of the voters vote, with the other half all against.
data Half { votes: List<Bool>, tally: Tally }

pub type Grid { game: Game, columns: List<Half>, rows: List<Half> }

pub data Square { column: Size, row: Size }

pub type Shade = lost | won | decisive

pub fn Grid.new(game: Game) -> Grid {
  Grid { game, columns: halves(game, 0), rows: halves(game, 1).reversed() }
}

// All the ways that every second voter can vote, starting with `first`, from lightest to heaviest.
fn halves(game: Game, first: Int) -> List<Half> {
  var ballots: List<List<Bool>> = [List.filled(game.voters.size, false)]
  for voter in first..game.voters.size by 2 {
    var joined = copy ballots
    for edit votes in joined { votes[voter] = true }
    ballots.append(joined)
  }

  ballots
    .map(votes => Half { votes, tally: game.tally(votes) })
    .sorted_by(half => half.tally.weight)
}

pub fn Grid.width(self) -> Size { @columns.size }

pub fn Grid.height(self) -> Size { @rows.size }

pub fn Grid.votes_at(self, square: Square) -> List<Bool> {
  (column, row) = (@columns[square.column].votes, @rows[square.row].votes)
  List.filled_by(column.size, voter => column[voter] or row[voter])
}

pub fn Grid.square_of(self, votes: [Bool]) -> Square {
  Square { column: find_half(@columns, votes, 0), row: find_half(@rows, votes, 1) }
}

fn find_half(among: [Half], votes: [Bool], first: Int) -> Size {
  wanted = List.filled_by(votes.size, voter => votes[voter] and voter % 2 == first)
  among.find_where(half => half.votes == wanted) else panic("every coalition is on the map")
}

// This adds the two halves' tallies, which is far quicker than tallying each square afresh.
fn Grid.shade(self, square: Square, voter: Size) -> Shade {
  column = @columns[square.column]
  row = @rows[square.row]
  spare_weight = column.tally.weight + row.tally.weight - @game.weight_needed
  spare_heads = column.tally.heads + row.tally.heads - @game.heads_needed
  if spare_weight < 0 or spare_heads < 0 { return :lost }

  own = @game.voters[voter]
  is_needed = own.weight > spare_weight or own.heads > spare_heads
  if is_needed and (column.votes[voter] or row.votes[voter]) { :decisive } else { :won }
}

// An SVG path that covers the squares of one shade, with a rectangle for each run of them in a row.
pub fn Grid.outline(self, voter: Size, shade: Shade) -> Text {
  var path = ""
  for row in 0..@height() {
    var start = 0
    for column in 0..=@width() {
      if column < @width() and @shade(Square { column, row }, voter) == shade { continue }
      if column > start { path.add("M{start} {row}H{column}v1H{start}z") }
      start = column + 1
    }
  }

  path
}

// The next square in reading order where the voter is decisive, going round to the start.
pub fn Grid.next_decisive(self, voter: Size, after: Square) -> Square? {
  size = @width() * @height()
  for step in 1..=size {
    at = (after.row * @width() + after.column + step) % size
    square = Square { column: at % @width(), row: at / @width() }
    if @shade(square, voter) == :decisive { return square }
  }

  none
}
