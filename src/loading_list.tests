import ./orders { Line }
import ./printed_list { read_list }
import ./samples { DrawnLine, flowers, in_order, lines_of, order_of, shipment_of, small_trolley }

fn list_for(lines: [Line]) -> Text { loading_list([order_of(0, lines)], small_trolley) }

test "shelves and trolleys that are loaded alike are listed once" {
  expect list_for([flowers(40, 12), flowers(90, 87)]) == """
    == Loading list: order A for Meyer ==

    Each of trolleys 1-2 (200 of 200 cm), from the bottom up:
    Where                Height  Product     Buckets  Bunches each  Stems
    Each of shelves 1-2  100 cm  Rose 90 cm        4             5    200

    Trolley 3 (150 of 200 cm), from the bottom up:
    Where    Height  Product     Buckets  Bunches each  Stems
    Shelf 1  100 cm  Rose 90 cm        1             5     50
                     Rose 90 cm        1             2     20
                     Rose 40 cm        2             5    100
    Shelf 2   50 cm  Rose 40 cm        1             2     20

    In all: 990 stems in 21 buckets on 3 trolleys.

    """
}

test "a shipment says where each order is, even if it has one order, or very many trolleys" {
  expect loading_list([shipment_of(0, [flowers(40, 1)])], small_trolley).ends_with(
    "\n\nOrder A: 10 stems in 1 bucket, on trolley 1.\nIn all: 10 stems in 1 bucket on 1 trolley.\n"
  )

  lines = [flowers(40, 1), in_order("B", flowers(90, 40_000_000_000))]
  expect loading_list([shipment_of(0, lines)], small_trolley).contains("""
    Order A: 10 stems in 1 bucket, on trolley 1000000001.
    Order B: 400,000,000,000 stems in 8,000,000,000 buckets, on trolleys 1-1000000000.
    """)
}

test "the printed stems add up to the order's, for each product" (drawn: List<DrawnLine>) {
  lines = lines_of(drawn)
  [load] = read_list(list_for(lines)) else panic("there's one order")
  expect load.stems() == Map.of(
    lines,
    line => (
      "{line.product.variety} {line.product.length_cm} cm",
      line.bunches * line.product.stems_per_bunch,
    ),
  )
}
