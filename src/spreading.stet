// Spreads a change over a shipment's orders. The shared shelves come out the same whichever order's
// flowers of a length are moved. But the orders' own shelves don't, and a shipment never takes more
// trolleys than they would.
//
// What's to be moved is a `Quota` of buckets for each of a few lengths. A `Search` splits each
// order's lines into a `Group` for each quota, and so has a table of orders by quotas. It has to
// choose a count of buckets for each group. A `Way` is what such a choice comes to, for one order
// or for several: the change to their lines, and the trolleys that they then take apart.
//
// The orders' trolleys just add up, so both searches go through the orders one at a time.
// - `fewest_buckets` asks how few buckets can reach a number of trolleys. It keeps one number for
//   each count of trolleys so far, which is cheap, but it may leave some of the quotas unused.
// - `best_way` asks which lines should move exactly the quotas. It has to keep a whole way for each
//   combination of totals so far, so it only runs once `fewest_buckets` has shown that it may pay.
import ./adjusting { Allowance, Direction }
import ./changes { Change, Move, Moves }
import ./equipment { Equipment }
import ./loading { Load }
import ./lowering { buckets_by_length, lowering_counts }
import ./orders { Line }
import ./shipments { Shipment }

// The buckets to move of one length.
pub data Quota { length_cm: Int, buckets: Int }

// A number of buckets for each quota.
type Counts = List<Int>

// An order's lines of one quota's length.
data Group {
  part: Shipment,         // just these lines
  positions: List<Size>,  // where they are among the whole shipment's
  most: Int,              // the most of the quota that they can move
}

// An order's lines, split into a group for each quota, and those of other lengths.
data SplitOrder { groups: List<Group>, other_lines: List<Line> }

// What some orders move, and the trolleys that they then take apart.
data Way { trolleys: Int = 0, change: Change = Change {} }

fn Way.followed_by(self, later: Way) -> Way {
  Way { trolleys: @trolleys + later.trolleys, change: @change.followed_by(later.change) }
}

fn Way.beats(self, other: Way) -> Bool {
  if @trolleys == other.trolleys { @change.beats(other.change) } else { @trolleys < other.trolleys }
}

type Search {
  direction: Direction,
  equipment: Equipment,
  quotas: List<Quota>,  // the tallest flowers first, or for adding, the shortest
  orders: List<SplitOrder>,
  slack: List<Int>,   // for each quota, how far its groups together may stay below their most
  jump_margin: i128,  // how far from a turning point the lines that have to jump may lead
}

// Moves as many buckets of each length as were moved in `changed_lines`, so that the orders apart
// take the fewest trolleys. Returns none if that's more than `max_trolleys`.
pub fn spread(
  allowance: Allowance,
  changed_lines: [Line],
  equipment: Equipment,
  max_trolleys: Int,
) -> Moves? {
  before = buckets_by_length(allowance.shipment.lines)
  var quotas = buckets_by_length(changed_lines)
    .map((length_cm, buckets) => Quota { length_cm, buckets: (buckets - before[length_cm]).abs() })
    .filter(quota => quota.buckets > 0)
    .sorted_by(quota => quota.length_cm)
  if allowance.direction is :fewer { quotas.reverse() }

  search = Search(allowance, quotas, equipment)
  _ = try search.fewest_buckets(max_trolleys)
  way = try search.best_way()
  if way.trolleys > max_trolleys { return none }
  way.change.moves
}

// The fewest buckets to take off that bring the orders apart down to this many trolleys. They stay
// within the quotas, which come tallest first.
pub fn fewest_to_take_off(
  allowance: Allowance,
  quotas: [Quota],
  equipment: Equipment,
  max_trolleys: Int,
) -> Int? {
  Search(allowance, quotas, equipment).fewest_buckets(max_trolleys)
}

fn Search.new(allowance: Allowance, quotas: [Quota], equipment: Equipment) -> Search {
  lines = allowance.shipment.lines
  positions: List<Size> = List.filled_by(lines.size, at => at)
  orders =
    positions.group_by(at => lines[at].order).map((_, own) => SplitOrder(allowance, own, quotas))

  // Each quota but the last has to be met. The last may go unused, since `fewest_buckets` may stop
  // short in it.
  slack = List.filled_by(quotas.size, at => {
    required = if at < quotas.size - 1 { quotas[at].buckets } else { 0 }
    orders.sum(order => order.groups[at].most) - required
  })

  Search {
    direction: allowance.direction,
    equipment,
    quotas: copy quotas,
    orders,
    slack,
    jump_margin: allowance.total_jump(),
  }
}

// Splits the order whose lines are at these positions in the shipment.
fn SplitOrder.new(allowance: Allowance, positions: [Size], quotas: [Quota]) -> SplitOrder {
  lines = allowance.shipment.lines
  groups = quotas.map(quota => {
    own = positions.filter(at => lines[at].product.length_cm == quota.length_cm)
    part = allowance.shipment.with_lines(own.map(at => copy lines[at]))
    most = min(Allowance(part, allowance.direction).spare_buckets(), quota.buckets)
    Group { part, positions: own, most }
  })

  other_lines = positions
    .map(at => copy lines[at])
    .filter(line => quotas.all(quota => quota.length_cm != line.product.length_cm))
  SplitOrder { groups, other_lines }
}

// The buckets of a quota that this order has to move, even if the others all move their most.
fn Search.least(self, order: SplitOrder, at: Size) -> Int {
  max(order.groups[at].most - @slack[at], 0)
}

// The fewest buckets that bring the orders apart down to this many trolleys. They may leave some of
// the quotas unused.
fn Search.fewest_buckets(self, max_trolleys: Int) -> Int? {
  limit = @quotas.sum(quota => quota.buckets)
  var by_trolleys = Map.of_pairs([(0, 0)])
  for order in @orders {
    var next = Map<Int, Int>()
    for counts in combinations(List.filled_by(@quotas.size, at => @turning_points(order, at))) {
      way = @way(order, counts) else continue
      for trolleys, buckets in by_trolleys {
        if counts.sum() > limit - buckets { continue }
        edit fewest = next.get_or_insert(trolleys + way.trolleys, limit)
        fewest = min(fewest, buckets + counts.sum())
      }
    }

    by_trolleys = next
  }

  by_trolleys
    .filter_map((trolleys, buckets) => if trolleys <= max_trolleys { buckets } else { none })
    .min()
}

// The best way to move exactly the quotas. It keeps the best way to reach each of the totals so far
// from which the later orders can still make up the rest.
fn Search.best_way(self) -> Way? {
  size = @quotas.size
  totals = List.filled_by(size, at => @totals_to_try(at))
  var later = List.filled_by(size, at => @orders.sum(order => order.groups[at].most))
  var best = Map<Counts, Way>()
  best[List.filled(size, 0)] = Way {}
  for order in @orders {
    for at, group in order.groups { later[at] -= group.most }

    var next = Map<Counts, Way>(), own_ways = Map<Counts, Way?>()
    for done, earlier in best {
      reachable = List.filled_by(size, at => {
        least = @least(order, at)
        totals[at].filter(
          total => least <= total - done[at] <= order.groups[at].most
            and @quotas[at].buckets - total <= later[at]
        )
      })

      for total in combinations(reachable) {
        counts: Counts = List.filled_by(size, at => total[at] - done[at])
        own = own_ways.get_or_insert_by(counts, () => @way(order, counts)) else continue
        way = earlier.followed_by(own)
        if next.get(total) is some(other) and not way.beats(other) { continue }
        next[total] = way
      }
    }

    best = next
  }

  best.get(@quotas.map(quota => quota.buckets))
}

// Moves the fewest stems that make these counts in one order, if its tolerance allows them.
fn Search.way(self, order: SplitOrder, counts: [Int]) -> Way? {
  var whole = Change {}, lines = copy order.other_lines
  for at, group in order.groups {
    if counts[at] == 0 {
      lines.extend(group.part.lines)
      continue
    }

    allowance = Allowance(group.part, @direction)
    change = try allowance.best_change(counts[at], :fewest_stems)
    lines.append(allowance.with_moves(counts[at], change.moves))
    whole.stems += change.stems
    for move in change.moves {
      whole.moves.push(Move { ..move, at: group.positions[move.at] })
    }
  }

  whole.moves.sort_by(move => move.at)
  Way { trolleys: Load(lines, @equipment).trolley_count(), change: whole }
}

// A shelf may hold too many buckets to try every count. These are an order's counts for one quota
// around which its shelves change height, or another line takes its turn. Between two of them, its
// trolleys stay the same, and each bucket moves as many stems.
fn Search.turning_points(self, order: SplitOrder, at: Size) -> List<Int> {
  group = order.groups[at]
  least = @least(order, at)
  if least == group.most { return [least] }

  var points: List<i128> = [least, group.most], done: i128 = 0
  for run in Allowance(group.part, @direction).moving_order() {
    done += run.count
    points.push(done)
  }

  // Count on from where every group has moved its least.
  var by_length =
    buckets_by_length(order.other_lines + order.groups.flat_map(other => copy other.part.lines))
  sign = if @direction is :fewer { -1 } else { 1 }
  for other, quota in @quotas {
    by_length.get_or_insert(quota.length_cm, 0) += sign * @least(order, other)
  }

  for count in lowering_counts(by_length, @equipment) {
    unchanged = if @direction is :fewer { count - 1 } else { @equipment.buckets_per_shelf - count }
    last = i128(least) + unchanged
    points.extend([last, last + 1])
  }

  var counts = Set<Int>()
  for point in points {
    for count in max(point - @jump_margin, least)..=min(point + @jump_margin, group.most) {
      counts.add(Int(count))
    }
  }

  counts.keys()
}

// In the best way, all the orders but one are at a turning point, and that one moves the rest. So a
// total so far is a sum of turning points, or the quota less such a sum.
fn Search.totals_to_try(self, at: Size) -> List<Int> {
  quota = @quotas[at].buckets
  var sums = Set.of([0]), totals = Set<Int>()
  for order in @orders {
    var next = Set<Int>()
    for count in @turning_points(order, at) {
      for sum in sums {
        if count <= quota - sum { next.add(sum + count) }
      }
    }

    sums = next
    for sum in sums { totals.extend([sum, quota - sum]) }
  }

  totals.keys()
}

// Every way to choose one number from each list.
fn combinations(choices: [List<Int>]) -> List<Counts> {
  var found: List<Counts> = [[]]
  for numbers in choices {
    found = found.flat_map(start => numbers.map(number => start + [number]))
  }

  found
}
