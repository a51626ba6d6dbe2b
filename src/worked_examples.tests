// Sheets whose reports are known. The longer reports are in test/.
import server/scenarios
import ./main { output_of, result_of }
import ./samples { Files, equipment_with, example, orders_header, shipments_header, two_orders }

const two_orders_plan: Str = embed "../test/two_orders.plan"

test "the plan converts each order, and adds them up" with scenarios {
  files = Files(orders_header + two_orders)
  expect output_of("plan", files) == two_orders_plan
}

test "the loading list has the confirmed stems, and never a split bunch" with scenarios {
  refused = result_of("load", Files(orders_header + "A,Meyer,Rose,90,255,stems,"))
  expect refused.exit_code == 1 and refused.stdout.is_empty()

  expect output_of("load", Files(orders_header + "A,Meyer,Rose,90,255,stems,260"))
    .ends_with("In all: 260 stems in 6 buckets on 1 trolley.\n")
}

test "a suggestion for a product on several rows says that they share it" with scenarios {
  files = Files(orders_header + "A,Meyer,Rose,90,200,stems,\nA,Meyer,Rose,90,210,stems,")
  expect output_of("plan", files)
    .contains("Rose 90 cm    410        400     -10  to share among its 2 rows\n")
}

test "a suggestion that saves no trolley says so" with scenarios {
  files = Files(orders_header + "A,Meyer,Rose,90,750,stems,")
  expect output_of("plan", files).contains("""
    Suggestion: fill the last shelf by adding 1 full bucket, within the 20% tolerance.
      Product     Stems  Suggested  Change
      Rose 90 cm    750        800     +50
    That still takes 2 trolleys, with a deposit of €251.60.
    """)
}

test "a confirmed change isn't followed by another that would pass the tolerance" with scenarios {
  files = Files(orders_header + "A,Meyer,Rose,90,1150,stems,1000")
  expect output_of("plan", files).contains("Found no way to drop the last trolley")
}

test "the tolerance isn't blamed when confirmed stems are in the way" with scenarios {
  // 400 stems would save a trolley, and are well within 20%.
  files = Files(orders_header + "A,Meyer,Rose,90,395,stems,410")
  expect output_of("plan", files)
    .contains("by taking off 1 bucket, within the 20% tolerance, without changing confirmed stems.")
}

test "the tolerance isn't blamed when only a part-filled bucket would fit in it" with scenarios {
  // 160 stems would put a fourth bucket on the shelf, and are within 20%.
  files = Files(orders_header + "A,Meyer,Rose,90,150,stems,")
  expect output_of("plan", files)
    .contains("Found no way to fill the last shelf by adding 1 full bucket,")
}

const rearranged: Str = embed "../test/rearranged.list"

test "shelves are rearranged to save a trolley" with scenarios {
  rows = """
    B-1,Blumen Meyer,Rose Red Naomi,70,18,buckets,
    B-1,Blumen Meyer,Rose Avalanche,60,36,buckets,
    """
  expect output_of("load", example(orders_header + rows)) == rearranged
}

const earliest_trolley: Str = embed "../test/earliest_trolley.list"

test "each shelf goes on the earliest trolley that lets the rest fit" with scenarios {
  rows = """
    B-4,Nordic Flora,Lily Siberia,90,27,buckets,
    B-4,Nordic Flora,Rose Red Naomi,70,9,buckets,
    B-4,Nordic Flora,Rose Avalanche,60,18,buckets,
    B-4,Nordic Flora,Rose Red Naomi,50,9,buckets,
    B-4,Nordic Flora,Gerbera Kimsey,45,4,buckets,
    """
  expect output_of("load", example(orders_header + rows)) == earliest_trolley
}

const rearranging_limit: Str = embed "../test/rearranging_limit.list"

test "24 shelves are rearranged, but 25 aren't" with scenarios {
  rows = """
    B-5,Nordic Flora,Rose Red Naomi,70,72,buckets,
    B-5,Nordic Flora,Rose Avalanche,60,144,buckets,
    B-6,Nordic Flora,Rose Red Naomi,70,72,buckets,
    B-6,Nordic Flora,Rose Avalanche,60,153,buckets,
    """
  expect output_of("load", example(orders_header + rows)) == rearranging_limit
}

const needless_trolleys: Str = embed "../test/needless_trolleys.plan"

test "above 24 shelves, the plan says if fewer trolleys may do" with scenarios {
  rows = """
    A,Nordic Flora,Chrysanthemum Baltica,70,81,buckets,
    A,Nordic Flora,Rose Avalanche,60,162,buckets,
    B,Nordic Flora,Lily Siberia,90,216,buckets,
    C,Nordic Flora,Rose Avalanche,60,243,buckets,
    """
  expect output_of("plan", example(orders_header + rows)) == needless_trolleys
}

const rearranged_advice: Str = embed "../test/rearranged_advice.plan"

test "a suggestion is judged by rearranged shelves, before and after" with scenarios {
  rows = """
    B-2,Blumen Meyer,Rose Red Naomi,70,18,buckets,
    B-2,Blumen Meyer,Rose Avalanche,60,28,buckets,
    B-3,Blumen Meyer,Rose Red Naomi,70,18,buckets,
    B-3,Blumen Meyer,Rose Avalanche,60,37,buckets,
    """
  expect output_of("plan", example(orders_header + rows)) == rearranged_advice
}

test "the plan points out a confirmation outside the tolerance, and the list doesn't"
    with scenarios {
  files = Files(orders_header + "A,Meyer,Rose,90,500,stems,1000\n".repeat(2))
  expect output_of("plan", files).contains("""
    Total       2,000      200       40

    Check: Rose 90 cm is confirmed as 2,000 stems, outside the 20% tolerance of the 1,000 ordered.

    Returnable
    """)
  expect not output_of("load", files).contains("Check")
}

test "a confirmation exactly on the tolerance is inside it" with scenarios {
  (stems, is_outside) = each((790, true), (800, false), (1200, false), (1210, true))
  files = Files(orders_header + "A,Meyer,Rose,90,100,bunches,{stems}")
  expect output_of("plan", files).contains("Check: ") == is_outside
}

const only_rounded: Str = embed "../test/only_rounded.plan"

test "a product that is only rounded gets a suggestion, and a fixed one doesn't" with scenarios {
  rows = """
    C-1,Blumen Meyer,Rose Red Naomi,50,2790,stems,2780
    C-2,Blumen Meyer,Rose Red Naomi,50,2790,stems,2760
    C-3,Blumen Meyer,Rose Red Naomi,50,2780,stems,2780
    """
  expect output_of("plan", example(orders_header + rows)) == only_rounded
}

const rounded_tolerance: Str = embed "../test/rounded_tolerance.plan"

test "a suggestion is within the tolerance of what all the rows ordered" with scenarios {
  rows = """
    C-4,Fleurs Dupont,Rose Red Naomi,50,2850,stems,2840
    C-5,Fleurs Dupont,Rose Red Naomi,50,1841,stems,1860
    C-5,Fleurs Dupont,Rose Red Naomi,50,10,buckets,1000
    """
  expect output_of("plan", example(orders_header + rows)) == rounded_tolerance
}

const full_bucket: Str = embed "../test/full_bucket.plan"

test "a full bucket comes off where the part-filled one wouldn't be enough" with scenarios {
  rows = "A,Fleurs Dupont,Lily Siberia,90,25,stems,30\n".repeat(7) + """
    A,Fleurs Dupont,Rose Red Naomi,50,13,buckets,
    A,Fleurs Dupont,Tulip Strong Gold,40,9,buckets,
    """
  expect output_of("plan", example(orders_header + rows)) == full_bucket
}

const three_at_once: Str = embed "../test/three_at_once.plan"

test "a product that was rounded down may have to gain three buckets at once" with scenarios {
  rows = "A,Blumen Meyer,Lily Siberia,90,19,stems,10\n".repeat(12)
    + "A,Blumen Meyer,Rose Avalanche,60,3,buckets,"
  expect output_of("plan", example(orders_header + rows)) == three_at_once
}

const checks: Str = embed "../test/checks.plan"

test "the checks stand together, and cover a product that is only rounded" with scenarios {
  rows = """
    D-1,Blumen Meyer,Rose Red Naomi,50,1400,stems,2700
    D-1,Blumen Meyer,Lily Siberia,90,40,bunches,360
    D-1,Blumen Meyer,Rose Red Naomi,50,1400,stems,2700
    D-1,Blumen Meyer,Rose Avalanche,60,90,bunches,80
    D-2,Nordic Flora,Gerbera Kimsey,45,195,stems,200
    """
  expect output_of("plan", example(orders_header + rows)) == checks
}

const shared_rows = """
  E-1,Blumen Meyer,Rose Red Naomi,50,1100,stems,,Tue
  E-2,Fleurs Dupont,Gerbera Kimsey,45,9,buckets,,
  E-3,Blumen Meyer,Lily Siberia,90,5,buckets,,TUE
  E-4,Blumen Meyer,Rose Red Naomi,50,640,stems,,tue
  E-1,Blumen Meyer,Lily Siberia,90,3,buckets,,Tue
  E-3,Blumen Meyer,Tulip Strong Gold,40,16,bunches,,Tue
  """

const shared_list: Str = embed "../test/shared.list"

test "a shipment's orders share shelves and trolleys, but no bucket" with scenarios {
  expect output_of("load", example(shipments_header + shared_rows)) == shared_list
}

const whereabouts_list: Str = embed "../test/whereabouts.list"

test "a shipment is only listed as alike where its orders match too" with scenarios {
  rows = """
    F-1,Nordic Flora,Rose Avalanche,60,54,buckets,,Oslo
    F-2,Nordic Flora,Rose Avalanche,60,18,buckets,,Oslo
    F-2,Nordic Flora,Gerbera Kimsey,45,20,stems,,Oslo
    F-3,Nordic Flora,Rose Avalanche,60,18,buckets,,Oslo
    F-3,Nordic Flora,Lily Siberia,90,18,buckets,,Oslo
    F-1,Nordic Flora,Gerbera Kimsey,45,30,stems,,Oslo
    """
  expect output_of("load", example(shipments_header + rows)) == whereabouts_list
}

const shared_plan: Str = embed "../test/shared.plan"

test "a shipment is planned as one load, beside what its orders would take apart" with scenarios {
  expect output_of("plan", example(shipments_header + shared_rows)) == shared_plan
}

const own_tolerance_plan: Str = embed "../test/own_tolerance.plan"

test "each order of a shipment has its own tolerance and its own fixed products" with scenarios {
  rows = """
    G-1,Blumen Meyer,Rose Red Naomi,50,900,stems,,Wed
    G-2,Blumen Meyer,Rose Red Naomi,50,900,stems,,Wed
    G-3,Blumen Meyer,Rose Red Naomi,50,900,stems,1000,Wed
    G-4,Blumen Meyer,Rose Red Naomi,50,900,stems,900,Thu
    G-5,Blumen Meyer,Rose Red Naomi,50,600,stems,,Thu
    G-5,Blumen Meyer,Rose Red Naomi,50,400,stems,,Thu
    G-6,Blumen Meyer,Rose Red Naomi,50,990,stems,1000,Thu
    """
  expect output_of("plan", example(shipments_header + rows)) == own_tolerance_plan
}

const shipment_of_one_plan: Str = embed "../test/shipment_of_one.plan"

test "a shipment may have one order, or an order's id, and its earlier line changes"
    with scenarios {
  rows = """
    J-1,Fleurs Dupont,Rose Avalanche,60,1700,stems,,J-2
    J-2,Fleurs Dupont,Rose Avalanche,60,9,buckets,,
    J-3,Fleurs Dupont,Rose Red Naomi,50,2200,stems,,Fri
    J-4,Fleurs Dupont,Rose Red Naomi,50,2200,stems,,Fri
    """
  expect output_of("plan", example(shipments_header + rows)) == shipment_of_one_plan
}

const restacked_plan: Str = embed "../test/restacked.plan"

test "a shipment of more than 24 shelves takes no more trolleys than its orders apart"
    with scenarios {
  rows = """
    H-1,Nordic Flora,Rose Red Naomi,70,18,buckets,,Bergen
    H-1,Nordic Flora,Rose Avalanche,60,36,buckets,,Bergen
    H-2,Nordic Flora,Rose Red Naomi,70,18,buckets,,Bergen
    H-2,Nordic Flora,Rose Avalanche,60,36,buckets,,Bergen
    H-3,Nordic Flora,Rose Red Naomi,70,18,buckets,,Bergen
    H-3,Nordic Flora,Rose Avalanche,60,36,buckets,,Bergen
    H-4,Nordic Flora,Rose Red Naomi,70,18,buckets,,Bergen
    H-4,Nordic Flora,Rose Avalanche,60,36,buckets,,Bergen
    H-5,Nordic Flora,Rose Red Naomi,70,18,buckets,,Bergen
    H-5,Nordic Flora,Rose Avalanche,60,36,buckets,,Bergen
    """
  expect output_of("plan", example(shipments_header + rows)) == restacked_plan
}

const other_order: Str = embed "../test/other_order.plan"

test "a bucket comes off the later order's lilies if that saves a trolley" with scenarios {
  rows = """
    A,Blumen Meyer,Lily Siberia,90,108,buckets,,S
    B,Blumen Meyer,Lily Siberia,90,55,buckets,,S
    B,Blumen Meyer,Rose Red Naomi,50,63,buckets,,S
    """
  expect output_of("plan", example(shipments_header + rows)) == other_order
}

const both_orders: Str = embed "../test/both_orders.plan"

test "the last shelf is dropped by taking lilies off both orders" with scenarios {
  rows = """
    A,Blumen Meyer,Lily Siberia,90,80,buckets,,S
    A,Blumen Meyer,Rose Red Naomi,50,123,buckets,,S
    B,Blumen Meyer,Lily Siberia,90,62,buckets,,S
    B,Blumen Meyer,Rose Red Naomi,50,22,buckets,,S
    """
  expect output_of("plan", example(shipments_header + rows)) == both_orders
}

const restacked_rows = """
  A,Blumen Meyer,Rose Red Naomi,70,36,buckets,,S
  A,Blumen Meyer,Rose Avalanche,60,71,buckets,,S
  B,Blumen Meyer,Rose Red Naomi,70,45,buckets,,S
  B,Blumen Meyer,Rose Avalanche,60,87,buckets,,S
  """

const filled_from_both_plan: Str = embed "../test/filled_from_both.plan"

test "a restacked shipment's last shelf is filled from both orders" with scenarios {
  expect output_of("plan", example(shipments_header + restacked_rows)) == filled_from_both_plan
}

const filled_from_both_list: Str = embed "../test/filled_from_both.list"

test "a restacked shipment is listed on the trolleys that its orders would have had"
    with scenarios {
  expect output_of("load", example(shipments_header + restacked_rows)) == filled_from_both_list
}

const short_flowers: Str = embed "../test/short_flowers.list"

test "flowers that are shorter than their buckets need the buckets' height" with scenarios {
  rows = """
    A,Nordic Flora,Tulip Strong Gold,40,20,buckets,,
    A,Nordic Flora,Gerbera Kimsey,45,16,buckets,,
    """
  equipment = equipment_with("220,10,50,9,150.00,12.50,2.30")
  expect output_of("load", example(shipments_header + rows, equipment)) == short_flowers
}

const needless_bucket: Str = embed "../test/needless_bucket.plan"

test "dropping a trolley leaves the lilies alone if the roses save it" with scenarios {
  rows = "A,Fleurs Dupont,Lily Siberia,90,24,buckets,,\n"
    + "A,Fleurs Dupont,Tulip Strong Gold,40,52,buckets,,\n"
    + "A,Fleurs Dupont,Rose Red Naomi,50,45,stems,60,\n".repeat(7)
    + "B,Fleurs Dupont,Lily Siberia,90,25,buckets,,\n"
    + "B,Fleurs Dupont,Tulip Strong Gold,40,52,buckets,,\n"
    + "B,Fleurs Dupont,Rose Red Naomi,50,21,stems,40,\n".repeat(10)
  equipment = equipment_with("200,10,30,9,150.00,12.50,2.30")
  expect output_of("plan", example(shipments_header + rows, equipment)) == needless_bucket
}

const shares_plan: Str = embed "../test/shares.plan"

test "only a shipment of two or more orders shows their shares" with scenarios {
  rows = """
    M-1,Nordic Flora,Chrysanthemum Baltica,70,12,buckets,,Oslo
    M-2,Nordic Flora,Rose Avalanche,60,6,buckets,,Oslo
    M-2,Nordic Flora,Tulip Strong Gold,40,72,bunches,,Oslo
    M-3,Fleurs Dupont,Gerbera Kimsey,45,9,buckets,,
    M-4,Fleurs Dupont,Lily Siberia,90,9,buckets,,Lyon
    """
  expect output_of("plan", example(shipments_header + rows)) == shares_plan
}

const confirmed_shares_plan: Str = embed "../test/confirmed_shares.plan"

test "shares go by confirmed buckets, in the sheet's order, and no suggestion has any"
    with scenarios {
  rows = """
    N-20,Blumen Meyer,Rose Red Naomi,50,240,stems,,Tue
    N-3,Blumen Meyer,Lily Siberia,90,9,buckets,,Tue
    N-20,Blumen Meyer,Gerbera Kimsey,45,100,stems,160,Tue
    N-1,Blumen Meyer,Rose Red Naomi,50,1220,stems,,Tue
    N-20,Blumen Meyer,Rose Red Naomi,50,40,stems,,Tue
    """
  expect output_of("plan", example(shipments_header + rows)) == confirmed_shares_plan
}

const half_cent_plan: Str = embed "../test/half_cent.plan"

test "half a cent of a share is rounded up" with scenarios {
  rows = """
    P-1,Nordic Flora,Rose Red Naomi,50,9,buckets,,Bergen
    P-2,Nordic Flora,Rose Red Naomi,50,10,buckets,,Bergen
    P-3,Nordic Flora,Rose Red Naomi,50,5,buckets,,Bergen
    """
  expect output_of("plan", example(shipments_header + rows)) == half_cent_plan
}

const uneven_shares_plan: Str = embed "../test/uneven_shares.plan"

test "an order of one bunch has a bucket's share" with scenarios {
  rows = """
    Q-1,Nordic Flora,Rose Red Naomi,50,1205,buckets,,Oslo
    Q-2,Nordic Flora,Gerbera Kimsey,45,1,bunches,,Oslo
    """
  expect output_of("plan", example(shipments_header + rows)) == uneven_shares_plan
}

const no_deposit_plan: Str = embed "../test/no_deposit.plan"

test "with no deposit, every share is nothing" with scenarios {
  rows = """
    R-1,Nordic Flora,Lily Siberia,90,4,buckets,,Oslo
    R-2,Nordic Flora,Lily Siberia,90,5,buckets,,Oslo
    """
  equipment = equipment_with("220,10,30,9,0,0,0")
  expect output_of("plan", example(shipments_header + rows, equipment)) == no_deposit_plan
}

const huge_deposit_plan: Str = embed "../test/huge_deposit.plan"

test "a huge deposit is shared to the cent" with scenarios {
  rows = """
    S-1,Nordic Flora,Rose Red Naomi,50,16,buckets,,Oslo
    S-2,Nordic Flora,Rose Red Naomi,50,11,buckets,,Oslo
    """
  equipment = equipment_with("220,10,30,9,10000000000000000.00,12.50,2.30")
  expect output_of("plan", example(shipments_header + rows, equipment)) == huge_deposit_plan
}

test "the invoices add up to the deposit where the nearest cents wouldn't" with scenarios {
  // A third of €111.55 is €37.183.
  rows = ["A", "B", "C"].map(order => "{order},Meyer,Rose,90,1,bucket,,Tue\n").join("")
  files = Files(shipments_header + rows)
  expect output_of("plan", files).contains("""
    Total                       €111.55

    Order  Buckets  Share of deposit
    A            1            €37.19
    B            1            €37.18
    C            1            €37.18
    """)
}

// As a Dutch spreadsheet saves it, with a byte-order mark and CR LF.
fn exported(sheet: Str) -> Text { "\u{feff}{sheet.replace("\n", "\r\n")}\r\n" }

const dutch_export: Str = embed "../test/dutch_export.plan"

test "a Dutch spreadsheet's export may have its columns in another order" with scenarios {
  equipment = """
    trolley_height_cm;shelf_clearance_cm;bucket_height_cm;buckets_per_shelf;trolley_deposit;shelf_deposit;bucket_deposit
    220;10;30;9;150,00;12,50;2,30
    """
  products = """
    variety;length_cm;stems_per_bunch;bunches_per_bucket
    Rose Red Naomi;50;20;5
    Lily Siberia;90;10;4
    """
  buyers = "buyer;tolerance_percent\nFleurs Dupont;2,5"
  orders = """
    Buyer;Order;Notes;Quantity;Unit;Variety;Length_cm;Confirmed_stems
    Fleurs Dupont;A;dock 2, early;2240;Stems;Rose Red Naomi;50;
    ;;;;;;;
    FLEURS DUPONT;a;;5;buckets;lily siberia;90;
    """
  files = Files(exported(orders), exported(equipment), exported(products), exported(buyers))
  expect output_of("plan", files) == dutch_export
}

test "a sheet with no orders has an empty summary" with scenarios {
  files = Files(orders_header)
  expect output_of("plan", files) == """
    == Summary ==

    Order  Buyer  Stems  Trolleys  Shelves  Buckets  Loose  Deposit
    Total             0         0        0        0      0    €0.00

    """
}
