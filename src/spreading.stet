// Spreads a change over a shipment's orders. The shared shelves come out the same whichever order's
// flowers of a length are moved. But the orders' own shelves don't, and a shipment never takes more
// trolleys than they would.
import ./adjusting { Allowance, Direction }
import ./changes { Change, Move, Moves }
import ./equipment { Equipment }
import ./loading { Load }
import ./lowering { buckets_by_length, lowering_counts }
import ./orders { Line }
import ./shipments { Shipment }

// The buckets to move of one length.
pub data Quota { length_cm: Int, buckets: Int }

// A number of buckets for each quota.
type Counts = List<Int>

// An order's lines of one quota's length, and how many of its buckets they may move.
data Group {
  part: Shipment,
  places: List<Size>,  // the lines' positions in the whole shipment
  least: Int,
  most: Int,
}

// An order, with a group for each quota.
data Party { groups: List<Group>, other_lines: List<Line> }

// What some orders move, and the trolleys that they then take apart.
data Way { trolleys: Int = 0, change: Change = Change {} }

fn Way.followed_by(self, later: Way) -> Way {
  Way { trolleys: @trolleys + later.trolleys, change: @change.followed_by(later.change) }
}

fn Way.beats(self, other: Way) -> Bool {
  if @trolleys == other.trolleys { @change.beats(other.change) } else { @trolleys < other.trolleys }
}

type Search {
  direction: Direction,
  equipment: Equipment,
  quotas: List<Quota>,  // the tallest flowers first, or for adding, the shortest
  parties: List<Party>,
  reach: i128,  // how far from a turning point a jump may lead
}

// Moves as many buckets of each length as `like` does, so that the orders apart take the fewest
// trolleys. Returns none if that's more than `max_trolleys`.
pub fn spread(
  allowance: Allowance,
  like: [Line],
  equipment: Equipment,
  max_trolleys: Int,
) -> Moves? {
  before = buckets_by_length(allowance.shipment.lines)
  var quotas = buckets_by_length(like)
    .map((length_cm, buckets) => Quota { length_cm, buckets: (buckets - before[length_cm]).abs() })
    .filter(quota => quota.buckets > 0)
    .sorted_by(quota => quota.length_cm)
  if allowance.direction is :fewer { quotas.reverse() }

  search = Search(allowance, quotas, equipment)
  _ = try search.fewest_buckets(max_trolleys)  // This spares most shipments the longer search.
  way = try search.best_way()
  if way.trolleys > max_trolleys { return none }
  way.change.moves
}

// The fewest buckets to take off that bring the orders apart down to this many trolleys. They stay
// within the quotas, which come tallest first.
pub fn fewest_to_take_off(
  allowance: Allowance,
  quotas: [Quota],
  equipment: Equipment,
  max_trolleys: Int,
) -> Int? {
  Search(allowance, quotas, equipment).fewest_buckets(max_trolleys)
}

fn Search.new(allowance: Allowance, quotas: [Quota], equipment: Equipment) -> Search {
  shipment = allowance.shipment
  direction = allowance.direction
  lines = shipment.lines
  positions: List<Size> = List.filled_by(lines.size, at => at)
  var parties = List<Party>()
  for _, places in positions.group_by(at => lines[at].order) {
    groups = quotas.map(quota => {
      own = places.filter(at => lines[at].product.length_cm == quota.length_cm)
      part = shipment.with_lines(own.map(at => copy lines[at]))
      Group {
        part,
        places: own,
        least: 0,
        most: min(Allowance(part, direction).spare_buckets(), quota.buckets),
      }
    })

    other_lines = places
      .map(at => copy lines[at])
      .filter(line => quotas.all(quota => quota.length_cm != line.product.length_cm))
    parties.push(Party { groups, other_lines })
  }

  // Each quota but the last takes all that can be spared, or all but some jumps.
  for at, quota in quotas[..quotas.size - 1] {
    slack = parties.sum(party => party.groups[at].most) - quota.buckets
    for edit party in parties {
      party.groups[at].least = max(party.groups[at].most - slack, 0)
    }
  }

  Search { direction, equipment, quotas: copy quotas, parties, reach: allowance.total_jump() }
}

// The fewest buckets that bring the orders apart down to this many trolleys. They may leave some of
// the quotas unused.
fn Search.fewest_buckets(self, max_trolleys: Int) -> Int? {
  limit = @quotas.sum(quota => quota.buckets)
  var by_trolleys = Map.of_pairs([(0, 0)])
  for party in @parties {
    var next = Map<Int, Int>()
    for counts in combinations(List.filled_by(@quotas.size, at => @turning_points(party, at))) {
      way = @way(party, counts) else continue
      for trolleys, buckets in by_trolleys {
        if counts.sum() > limit - buckets { continue }
        edit fewest = next.get_or_insert(trolleys + way.trolleys, limit)
        fewest = min(fewest, buckets + counts.sum())
      }
    }

    by_trolleys = next
  }

  by_trolleys
    .filter_map((trolleys, buckets) => if trolleys <= max_trolleys { buckets } else { none })
    .min()
}

// Goes through the orders, and keeps the best way to reach each total so far.
fn Search.best_way(self) -> Way? {
  size = @quotas.size
  totals = List.filled_by(size, at => @totals_to_try(at))
  var later = List.filled_by(size, at => @parties.sum(party => party.groups[at].most))
  var best = Map<Counts, Way>()
  best[List.filled(size, 0)] = Way {}
  for party in @parties {
    for at, group in party.groups { later[at] -= group.most }

    var next = Map<Counts, Way>(), own_ways = Map<Counts, Way?>()
    for done, earlier in best {
      reachable = List.filled_by(
        size,
        at => totals[at].filter(
          total => party.groups[at].least <= total - done[at] <= party.groups[at].most
            and @quotas[at].buckets - total <= later[at]
        ),
      )
      for total in combinations(reachable) {
        counts: Counts = List.filled_by(size, at => total[at] - done[at])
        own = own_ways.get_or_insert_by(counts, () => @way(party, counts)) else continue
        way = earlier.followed_by(own)
        if next.get(total) is some(other) and not way.beats(other) { continue }
        next[total] = way
      }
    }

    best = next
  }

  best.get(@quotas.map(quota => quota.buckets))
}

// Moves the fewest stems that make these counts in one order, if its tolerance allows them.
fn Search.way(self, party: Party, counts: [Int]) -> Way? {
  var whole = Change {}, lines = copy party.other_lines
  for at, group in party.groups {
    if counts[at] == 0 {
      lines.extend(group.part.lines)
      continue
    }

    allowance = Allowance(group.part, @direction)
    change = try allowance.best_change(counts[at], :fewest_stems)
    lines.append(allowance.with_moves(counts[at], change.moves))
    whole.stems += change.stems
    for move in change.moves { whole.moves.push(Move { ..move, at: group.places[move.at] }) }
  }

  whole.moves.sort_by(move => move.at)
  Way { trolleys: Load(lines, @equipment).trolley_count(), change: whole }
}

// A shelf may hold too many buckets to try every count. These are an order's counts for one quota
// around which its shelves change height, or another line takes its turn. Between two of them, its
// trolleys stay the same, and each bucket moves as many stems.
fn Search.turning_points(self, party: Party, at: Size) -> List<Int> {
  group = party.groups[at]
  if group.least == group.most { return [group.least] }

  var points: List<i128> = [group.least, group.most], done: i128 = 0
  for run in Allowance(group.part, @direction).moving_order() {
    done += run.count
    points.push(done)
  }

  // Count on from where every group has moved its least.
  var by_length =
    buckets_by_length(party.other_lines + party.groups.flat_map(other => copy other.part.lines))
  sign = if @direction is :fewer { -1 } else { 1 }
  for position, other in party.groups {
    by_length.get_or_insert(@quotas[position].length_cm, 0) += sign * other.least
  }

  for count in lowering_counts(by_length, @equipment) {
    unchanged = if @direction is :fewer { count - 1 } else { @equipment.buckets_per_shelf - count }
    last = i128(group.least) + unchanged
    points.extend([last, last + 1])
  }

  var counts = Set<Int>()
  for point in points {
    for count in max(point - @reach, group.least)..=min(point + @reach, group.most) {
      counts.add(Int(count))
    }
  }

  counts.keys()
}

// In the best way, all the orders but one are at a turning point, and that one moves the rest. So a
// total so far is a sum of turning points, or falls short of the quota by one.
fn Search.totals_to_try(self, at: Size) -> List<Int> {
  quota = @quotas[at].buckets
  var sums = Set.of([0]), totals = Set<Int>()
  for party in @parties {
    var next = Set<Int>()
    for count in @turning_points(party, at) {
      for sum in sums {
        if count <= quota - sum { next.add(sum + count) }
      }
    }

    sums = next
    for sum in sums { totals.extend([sum, quota - sum]) }
  }

  totals.keys()
}

// Every way to choose one number from each list.
fn combinations(choices: [List<Int>]) -> List<Counts> {
  var found: List<Counts> = [[]]
  for numbers in choices {
    found = found.flat_map(start => numbers.map(number => start + [number]))
  }

  found
}
