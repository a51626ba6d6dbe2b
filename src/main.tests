// These tests run the real main on a simulated machine.
import server/scenarios { CommandResult, run_command, start_command, write_file }
import ./drawn_sheets { DrawnSheets, Sheets, is_fixed, is_tolerated }
import ./printed_list { PrintedBucket, PrintedLoad, PrintedShelf, numbers_in, read_list }
import ./printed_plan { PrintedOrder, PrintedSuggestion, Table, read_plan }
import ./products { Unit }
import ./samples {
  Files, equipment_sheet, equipment_with, example, orders_header, products_sheet, shipments_header,
  two_orders,
}
import ./stacking_model { fewest_by_hand }

// Runs a test's commands on a machine that has these files.
fn with_files(files: Files, scene: fn()) {
  scenarios.run(main, autostart: false, () => {
    write_file("setup/equipment.csv", files.equipment)
    write_file("setup/products.csv", files.products)
    write_file("setup/buyers.csv", files.buyers)
    write_file("orders.csv", files.orders)
    scene()
  })
}

// Runs `plan` or `load` on these files.
fn result_of(command: Str, files: Files) -> CommandResult {
  var result = CommandResult {}
  with_files(files, () => { result = run_command("{command} setup orders.csv") })
  result
}

// What a command prints for files that it has to accept.
fn output_of(command: Str, files: Files) -> Text {
  result = result_of(command, files)
  expect result.stderr == "" and result.exit_code == 0
  result.stdout
}

const two_orders_plan: Str = embed "../test/two_orders.plan"

test "the plan converts each order, and adds them up" with scenarios {
  files = Files(orders_header + two_orders)
  expect output_of("plan", files) == two_orders_plan
}

test "the loading list has the confirmed stems, and never a split bunch" with scenarios {
  refused = result_of("load", Files(orders_header + "A,Meyer,Rose,90,255,stems,"))
  expect refused.exit_code == 1 and refused.stdout.is_empty()

  expect output_of("load", Files(orders_header + "A,Meyer,Rose,90,255,stems,260"))
    .ends_with("In all: 260 stems in 6 buckets on 1 trolley.\n")
}

test "a suggestion changes nothing until it's confirmed" with scenarios {
  with_files(Files(orders_header + "A,Meyer,Rose,90,410,stems,"), () => {
    expect run_command("plan setup orders.csv").stdout
      .contains("Rose 90 cm    410        400     -10")
    expect run_command("load setup orders.csv").stdout
      .ends_with("410 stems in 9 buckets on 2 trolleys.\n")

    write_file("orders.csv", orders_header + "A,Meyer,Rose,90,410,stems,400")
    expect run_command("load setup orders.csv").stdout
      .ends_with("400 stems in 8 buckets on 1 trolley.\n")
  })
}

test "a suggestion for a product on several rows says that they share it" with scenarios {
  files = Files(orders_header + "A,Meyer,Rose,90,200,stems,\nA,Meyer,Rose,90,210,stems,")
  expect output_of("plan", files)
    .contains("Rose 90 cm    410        400     -10  to share among its 2 rows\n")
}

test "a suggestion that saves no trolley says so" with scenarios {
  files = Files(orders_header + "A,Meyer,Rose,90,750,stems,")
  expect output_of("plan", files).contains("""
    Suggestion: fill the last shelf by adding 1 full bucket, within the 20% tolerance.
      Product     Stems  Suggested  Change
      Rose 90 cm    750        800     +50
    That still takes 2 trolleys, with a deposit of €251.60.
    """)
}

test "a confirmed change isn't followed by another that would pass the tolerance" with scenarios {
  files = Files(orders_header + "A,Meyer,Rose,90,1150,stems,1000")
  expect output_of("plan", files).contains("Found no way to drop the last trolley")
}

test "the tolerance isn't blamed when confirmed stems are in the way" with scenarios {
  // 400 stems would save a trolley, and are well within 20%.
  files = Files(orders_header + "A,Meyer,Rose,90,395,stems,410")
  expect output_of("plan", files)
    .contains("by taking off 1 bucket, within the 20% tolerance, without changing confirmed stems.")
}

test "the tolerance isn't blamed when only a part-filled bucket would fit in it" with scenarios {
  // 160 stems would put a fourth bucket on the shelf, and are within 20%.
  files = Files(orders_header + "A,Meyer,Rose,90,150,stems,")
  expect output_of("plan", files)
    .contains("Found no way to fill the last shelf by adding 1 full bucket,")
}

const rearranged: Str = embed "../test/rearranged.list"

test "shelves are rearranged to save a trolley" with scenarios {
  rows = """
    B-1,Blumen Meyer,Rose Red Naomi,70,18,buckets,
    B-1,Blumen Meyer,Rose Avalanche,60,36,buckets,
    """
  expect output_of("load", example(orders_header + rows)) == rearranged
}

const earliest_trolley: Str = embed "../test/earliest_trolley.list"

test "each shelf goes on the earliest trolley that lets the rest fit" with scenarios {
  rows = """
    B-4,Nordic Flora,Lily Siberia,90,27,buckets,
    B-4,Nordic Flora,Rose Red Naomi,70,9,buckets,
    B-4,Nordic Flora,Rose Avalanche,60,18,buckets,
    B-4,Nordic Flora,Rose Red Naomi,50,9,buckets,
    B-4,Nordic Flora,Gerbera Kimsey,45,4,buckets,
    """
  expect output_of("load", example(orders_header + rows)) == earliest_trolley
}

const rearranging_limit: Str = embed "../test/rearranging_limit.list"

test "24 shelves are rearranged, but 25 aren't" with scenarios {
  rows = """
    B-5,Nordic Flora,Rose Red Naomi,70,72,buckets,
    B-5,Nordic Flora,Rose Avalanche,60,144,buckets,
    B-6,Nordic Flora,Rose Red Naomi,70,72,buckets,
    B-6,Nordic Flora,Rose Avalanche,60,153,buckets,
    """
  expect output_of("load", example(orders_header + rows)) == rearranging_limit
}

const needless_trolleys: Str = embed "../test/needless_trolleys.plan"

test "above 24 shelves, the plan says if fewer trolleys may do" with scenarios {
  rows = """
    A,Nordic Flora,Chrysanthemum Baltica,70,81,buckets,
    A,Nordic Flora,Rose Avalanche,60,162,buckets,
    B,Nordic Flora,Lily Siberia,90,216,buckets,
    C,Nordic Flora,Rose Avalanche,60,243,buckets,
    """
  expect output_of("plan", example(orders_header + rows)) == needless_trolleys
}

const rearranged_advice: Str = embed "../test/rearranged_advice.plan"

test "a suggestion is judged by rearranged shelves, before and after" with scenarios {
  rows = """
    B-2,Blumen Meyer,Rose Red Naomi,70,18,buckets,
    B-2,Blumen Meyer,Rose Avalanche,60,28,buckets,
    B-3,Blumen Meyer,Rose Red Naomi,70,18,buckets,
    B-3,Blumen Meyer,Rose Avalanche,60,37,buckets,
    """
  expect output_of("plan", example(orders_header + rows)) == rearranged_advice
}

test "the plan points out a confirmation outside the tolerance, and the list doesn't"
    with scenarios {
  files = Files(orders_header + "A,Meyer,Rose,90,500,stems,1000\n".repeat(2))
  expect output_of("plan", files).contains("""
    Total       2,000      200       40

    Check: Rose 90 cm is confirmed as 2,000 stems, outside the 20% tolerance of the 1,000 ordered.

    Returnable
    """)
  expect not output_of("load", files).contains("Check")
}

test "a confirmation exactly on the tolerance is inside it" with scenarios {
  (stems, is_outside) = each((790, true), (800, false), (1200, false), (1210, true))
  files = Files(orders_header + "A,Meyer,Rose,90,100,bunches,{stems}")
  expect output_of("plan", files).contains("Check: ") == is_outside
}

test "confirmed rows may have ordered more stems than could be loaded" with scenarios {
  files = Files(orders_header + "A,Meyer,Rose,90,4000000000000000000,stems,10\n".repeat(3))
  expect output_of("plan", files)
    .contains("30 stems, outside the 20% tolerance of the 12,000,000,000,000,000,000 ordered.")
}

const only_rounded: Str = embed "../test/only_rounded.plan"

test "a product that is only rounded gets a suggestion, and a fixed one doesn't" with scenarios {
  rows = """
    C-1,Blumen Meyer,Rose Red Naomi,50,2790,stems,2780
    C-2,Blumen Meyer,Rose Red Naomi,50,2790,stems,2760
    C-3,Blumen Meyer,Rose Red Naomi,50,2780,stems,2780
    """
  expect output_of("plan", example(orders_header + rows)) == only_rounded
}

const rounded_tolerance: Str = embed "../test/rounded_tolerance.plan"

test "a suggestion is within the tolerance of what all the rows ordered" with scenarios {
  rows = """
    C-4,Fleurs Dupont,Rose Red Naomi,50,2850,stems,2840
    C-5,Fleurs Dupont,Rose Red Naomi,50,1841,stems,1860
    C-5,Fleurs Dupont,Rose Red Naomi,50,10,buckets,1000
    """
  expect output_of("plan", example(orders_header + rows)) == rounded_tolerance
}

const full_bucket: Str = embed "../test/full_bucket.plan"

test "a full bucket comes off where the part-filled one wouldn't be enough" with scenarios {
  rows = "A,Fleurs Dupont,Lily Siberia,90,25,stems,30\n".repeat(7) + """
    A,Fleurs Dupont,Rose Red Naomi,50,13,buckets,
    A,Fleurs Dupont,Tulip Strong Gold,40,9,buckets,
    """
  expect output_of("plan", example(orders_header + rows)) == full_bucket
}

const three_at_once: Str = embed "../test/three_at_once.plan"

test "a product that was rounded down may have to gain three buckets at once" with scenarios {
  rows = "A,Blumen Meyer,Lily Siberia,90,19,stems,10\n".repeat(12)
    + "A,Blumen Meyer,Rose Avalanche,60,3,buckets,"
  expect output_of("plan", example(orders_header + rows)) == three_at_once
}

const checks: Str = embed "../test/checks.plan"

test "the checks stand together, and cover a product that is only rounded" with scenarios {
  rows = """
    D-1,Blumen Meyer,Rose Red Naomi,50,1400,stems,2700
    D-1,Blumen Meyer,Lily Siberia,90,40,bunches,360
    D-1,Blumen Meyer,Rose Red Naomi,50,1400,stems,2700
    D-1,Blumen Meyer,Rose Avalanche,60,90,bunches,80
    D-2,Nordic Flora,Gerbera Kimsey,45,195,stems,200
    """
  expect output_of("plan", example(orders_header + rows)) == checks
}

const shared_rows = """
  E-1,Blumen Meyer,Rose Red Naomi,50,1100,stems,,Tue
  E-2,Fleurs Dupont,Gerbera Kimsey,45,9,buckets,,
  E-3,Blumen Meyer,Lily Siberia,90,5,buckets,,TUE
  E-4,Blumen Meyer,Rose Red Naomi,50,640,stems,,tue
  E-1,Blumen Meyer,Lily Siberia,90,3,buckets,,Tue
  E-3,Blumen Meyer,Tulip Strong Gold,40,16,bunches,,Tue
  """

const shared_list: Str = embed "../test/shared.list"

test "a shipment's orders share shelves and trolleys, but no bucket" with scenarios {
  expect output_of("load", example(shipments_header + shared_rows)) == shared_list
}

const whereabouts_list: Str = embed "../test/whereabouts.list"

test "a shipment is only listed as alike where its orders match too" with scenarios {
  rows = """
    F-1,Nordic Flora,Rose Avalanche,60,54,buckets,,Oslo
    F-2,Nordic Flora,Rose Avalanche,60,18,buckets,,Oslo
    F-2,Nordic Flora,Gerbera Kimsey,45,20,stems,,Oslo
    F-3,Nordic Flora,Rose Avalanche,60,18,buckets,,Oslo
    F-3,Nordic Flora,Lily Siberia,90,18,buckets,,Oslo
    F-1,Nordic Flora,Gerbera Kimsey,45,30,stems,,Oslo
    """
  expect output_of("load", example(shipments_header + rows)) == whereabouts_list
}

const shared_plan: Str = embed "../test/shared.plan"

test "a shipment is planned as one load, beside what its orders would take apart" with scenarios {
  expect output_of("plan", example(shipments_header + shared_rows)) == shared_plan
}

const own_tolerance_plan: Str = embed "../test/own_tolerance.plan"

test "each order of a shipment has its own tolerance and its own fixed products" with scenarios {
  rows = """
    G-1,Blumen Meyer,Rose Red Naomi,50,900,stems,,Wed
    G-2,Blumen Meyer,Rose Red Naomi,50,900,stems,,Wed
    G-3,Blumen Meyer,Rose Red Naomi,50,900,stems,1000,Wed
    G-4,Blumen Meyer,Rose Red Naomi,50,900,stems,900,Thu
    G-5,Blumen Meyer,Rose Red Naomi,50,600,stems,,Thu
    G-5,Blumen Meyer,Rose Red Naomi,50,400,stems,,Thu
    G-6,Blumen Meyer,Rose Red Naomi,50,990,stems,1000,Thu
    """
  expect output_of("plan", example(shipments_header + rows)) == own_tolerance_plan
}

const shipment_of_one_plan: Str = embed "../test/shipment_of_one.plan"

test "a shipment may have one order, or an order's id, and its earlier line changes"
    with scenarios {
  rows = """
    J-1,Fleurs Dupont,Rose Avalanche,60,1700,stems,,J-2
    J-2,Fleurs Dupont,Rose Avalanche,60,9,buckets,,
    J-3,Fleurs Dupont,Rose Red Naomi,50,2200,stems,,Fri
    J-4,Fleurs Dupont,Rose Red Naomi,50,2200,stems,,Fri
    """
  expect output_of("plan", example(shipments_header + rows)) == shipment_of_one_plan
}

const restacked_plan: Str = embed "../test/restacked.plan"

test "a shipment of more than 24 shelves takes no more trolleys than its orders apart"
    with scenarios {
  rows = """
    H-1,Nordic Flora,Rose Red Naomi,70,18,buckets,,Bergen
    H-1,Nordic Flora,Rose Avalanche,60,36,buckets,,Bergen
    H-2,Nordic Flora,Rose Red Naomi,70,18,buckets,,Bergen
    H-2,Nordic Flora,Rose Avalanche,60,36,buckets,,Bergen
    H-3,Nordic Flora,Rose Red Naomi,70,18,buckets,,Bergen
    H-3,Nordic Flora,Rose Avalanche,60,36,buckets,,Bergen
    H-4,Nordic Flora,Rose Red Naomi,70,18,buckets,,Bergen
    H-4,Nordic Flora,Rose Avalanche,60,36,buckets,,Bergen
    H-5,Nordic Flora,Rose Red Naomi,70,18,buckets,,Bergen
    H-5,Nordic Flora,Rose Avalanche,60,36,buckets,,Bergen
    """
  expect output_of("plan", example(shipments_header + rows)) == restacked_plan
}

const other_order: Str = embed "../test/other_order.plan"

test "a bucket comes off the later order's lilies if that saves a trolley" with scenarios {
  rows = """
    A,Blumen Meyer,Lily Siberia,90,108,buckets,,S
    B,Blumen Meyer,Lily Siberia,90,55,buckets,,S
    B,Blumen Meyer,Rose Red Naomi,50,63,buckets,,S
    """
  expect output_of("plan", example(shipments_header + rows)) == other_order
}

const both_orders: Str = embed "../test/both_orders.plan"

test "the last shelf is dropped by taking lilies off both orders" with scenarios {
  rows = """
    A,Blumen Meyer,Lily Siberia,90,80,buckets,,S
    A,Blumen Meyer,Rose Red Naomi,50,123,buckets,,S
    B,Blumen Meyer,Lily Siberia,90,62,buckets,,S
    B,Blumen Meyer,Rose Red Naomi,50,22,buckets,,S
    """
  expect output_of("plan", example(shipments_header + rows)) == both_orders
}

const restacked_rows = """
  A,Blumen Meyer,Rose Red Naomi,70,36,buckets,,S
  A,Blumen Meyer,Rose Avalanche,60,71,buckets,,S
  B,Blumen Meyer,Rose Red Naomi,70,45,buckets,,S
  B,Blumen Meyer,Rose Avalanche,60,87,buckets,,S
  """

const filled_from_both_plan: Str = embed "../test/filled_from_both.plan"

test "a restacked shipment's last shelf is filled from both orders" with scenarios {
  expect output_of("plan", example(shipments_header + restacked_rows)) == filled_from_both_plan
}

const filled_from_both_list: Str = embed "../test/filled_from_both.list"

test "a restacked shipment is listed on the trolleys that its orders would have had"
    with scenarios {
  expect output_of("load", example(shipments_header + restacked_rows)) == filled_from_both_list
}

const short_flowers: Str = embed "../test/short_flowers.list"

test "flowers that are shorter than their buckets need the buckets' height" with scenarios {
  rows = """
    A,Nordic Flora,Tulip Strong Gold,40,20,buckets,,
    A,Nordic Flora,Gerbera Kimsey,45,16,buckets,,
    """
  equipment = equipment_with("220,10,50,9,150.00,12.50,2.30")
  expect output_of("load", example(shipments_header + rows, equipment)) == short_flowers
}

const needless_bucket: Str = embed "../test/needless_bucket.plan"

test "dropping a trolley leaves the lilies alone if the roses save it" with scenarios {
  rows = "A,Fleurs Dupont,Lily Siberia,90,24,buckets,,\n"
    + "A,Fleurs Dupont,Tulip Strong Gold,40,52,buckets,,\n"
    + "A,Fleurs Dupont,Rose Red Naomi,50,45,stems,60,\n".repeat(7)
    + "B,Fleurs Dupont,Lily Siberia,90,25,buckets,,\n"
    + "B,Fleurs Dupont,Tulip Strong Gold,40,52,buckets,,\n"
    + "B,Fleurs Dupont,Rose Red Naomi,50,21,stems,40,\n".repeat(10)
  equipment = equipment_with("200,10,30,9,150.00,12.50,2.30")
  expect output_of("plan", example(shipments_header + rows, equipment)) == needless_bucket
}

const shares_plan: Str = embed "../test/shares.plan"

test "only a shipment of two or more orders shows their shares" with scenarios {
  rows = """
    M-1,Nordic Flora,Chrysanthemum Baltica,70,12,buckets,,Oslo
    M-2,Nordic Flora,Rose Avalanche,60,6,buckets,,Oslo
    M-2,Nordic Flora,Tulip Strong Gold,40,72,bunches,,Oslo
    M-3,Fleurs Dupont,Gerbera Kimsey,45,9,buckets,,
    M-4,Fleurs Dupont,Lily Siberia,90,9,buckets,,Lyon
    """
  expect output_of("plan", example(shipments_header + rows)) == shares_plan
}

const confirmed_shares_plan: Str = embed "../test/confirmed_shares.plan"

test "shares go by confirmed buckets, in the sheet's order, and no suggestion has any"
    with scenarios {
  rows = """
    N-20,Blumen Meyer,Rose Red Naomi,50,240,stems,,Tue
    N-3,Blumen Meyer,Lily Siberia,90,9,buckets,,Tue
    N-20,Blumen Meyer,Gerbera Kimsey,45,100,stems,160,Tue
    N-1,Blumen Meyer,Rose Red Naomi,50,1220,stems,,Tue
    N-20,Blumen Meyer,Rose Red Naomi,50,40,stems,,Tue
    """
  expect output_of("plan", example(shipments_header + rows)) == confirmed_shares_plan
}

const half_cent_plan: Str = embed "../test/half_cent.plan"

test "half a cent of a share is rounded up" with scenarios {
  rows = """
    P-1,Nordic Flora,Rose Red Naomi,50,9,buckets,,Bergen
    P-2,Nordic Flora,Rose Red Naomi,50,10,buckets,,Bergen
    P-3,Nordic Flora,Rose Red Naomi,50,5,buckets,,Bergen
    """
  expect output_of("plan", example(shipments_header + rows)) == half_cent_plan
}

const uneven_shares_plan: Str = embed "../test/uneven_shares.plan"

test "an order of one bunch has a bucket's share" with scenarios {
  rows = """
    Q-1,Nordic Flora,Rose Red Naomi,50,1205,buckets,,Oslo
    Q-2,Nordic Flora,Gerbera Kimsey,45,1,bunches,,Oslo
    """
  expect output_of("plan", example(shipments_header + rows)) == uneven_shares_plan
}

const no_deposit_plan: Str = embed "../test/no_deposit.plan"

test "with no deposit, every share is nothing" with scenarios {
  rows = """
    R-1,Nordic Flora,Lily Siberia,90,4,buckets,,Oslo
    R-2,Nordic Flora,Lily Siberia,90,5,buckets,,Oslo
    """
  equipment = equipment_with("220,10,30,9,0,0,0")
  expect output_of("plan", example(shipments_header + rows, equipment)) == no_deposit_plan
}

const huge_deposit_plan: Str = embed "../test/huge_deposit.plan"

test "a huge deposit is shared to the cent" with scenarios {
  rows = """
    S-1,Nordic Flora,Rose Red Naomi,50,16,buckets,,Oslo
    S-2,Nordic Flora,Rose Red Naomi,50,11,buckets,,Oslo
    """
  equipment = equipment_with("220,10,30,9,10000000000000000.00,12.50,2.30")
  expect output_of("plan", example(shipments_header + rows, equipment)) == huge_deposit_plan
}

test "the invoices add up to the deposit where the nearest cents wouldn't" with scenarios {
  // A third of €111.55 is €37.183.
  rows = ["A", "B", "C"].map(order => "{order},Meyer,Rose,90,1,bucket,,Tue\n").join("")
  files = Files(shipments_header + rows)
  expect output_of("plan", files).contains("""
    Total                       €111.55

    Order  Buckets  Share of deposit
    A            1            €37.19
    B            1            €37.18
    C            1            €37.18
    """)
}

test "a shipment has one buyer" with scenarios {
  rows = """
    K-1,Blumen Meyer,Rose Red Naomi,50,900,stems,,Tue
    K-2,Fleurs Dupont,Rose Red Naomi,50,900,stems,,TUE
    """
  expect result_of("plan", example(shipments_header + rows)) == CommandResult {
    exit_code: 1,
    stderr: "trolleys: orders.csv:3: shipment Tue is for Blumen Meyer, and not Fleurs Dupont\n",
  }
}

test "an order's rows all name the same shipment" with scenarios {
  rows = """
    L-1,Blumen Meyer,Rose Red Naomi,50,900,stems,,Tue
    L-2,Blumen Meyer,Rose Red Naomi,50,900,stems,,Tue
    L-1,Blumen Meyer,Lily Siberia,90,9,buckets,,
    """
  expect result_of("plan", example(shipments_header + rows)) == CommandResult {
    exit_code: 1,
    stderr: "trolleys: orders.csv:4: order L-1 is in shipment Tue, but this row names no shipment\n",
  }
}

const notes_header = "order,buyer,variety,length_cm,quantity,unit,confirmed_stems,shipment,notes\n"

const stray_quote_on_line_3 =
  "trolleys: orders.csv:3: a quoted cell spans lines, so a stray quote may be hiding rows\n"

test "two ditto marks under order are a mistake" with scenarios {
  rows = """
    A,Blumen Meyer,Lily Siberia,90,9,buckets,,
    ",Blumen Meyer,Rose Red Naomi,50,9,buckets,,
    ",Blumen Meyer,Tulip Strong Gold,40,9,buckets,,
    """
  expect result_of(each("plan", "load"), example(shipments_header + rows))
    == CommandResult { exit_code: 1, stderr: stray_quote_on_line_3 }
}

test "two ditto marks in a column of notes are a mistake" with scenarios {
  rows = """
    A,Blumen Meyer,Lily Siberia,90,9,buckets,,,keep cold
    B,Blumen Meyer,Lily Siberia,90,9,buckets,,,"
    C,Blumen Meyer,Lily Siberia,90,9,buckets,,,"
    """
  sheet = (notes_header + rows).replace(",", each(",", ";", "\t", "|"))
  expect result_of("plan", example(sheet))
    == CommandResult { exit_code: 1, stderr: stray_quote_on_line_3 }
}

test "two ditto marks in different columns are a mistake" with scenarios {
  sheet = """
    order,buyer,variety,length_cm,quantity,unit,confirmed_stems,shipment,notes,more
    A,Blumen Meyer,Lily Siberia,90,9,buckets,,,"
    B,Blumen Meyer,Lily Siberia,90,9,buckets,,,",keep cold
    """
  expect result_of("plan", example(sheet)) == CommandResult {
    exit_code: 1,
    stderr: "trolleys: orders.csv:2: a quoted cell spans lines, so a stray quote may be hiding rows\n",
  }
}

test "a split bunch is refused, with the stems that could be confirmed" with scenarios {
  files = example(shipments_header + "A,Blumen Meyer,Rose Red Naomi,50,1790,stems,,")
  expect result_of("plan", files) == CommandResult {
    exit_code: 1,
    stderr: "trolleys: orders.csv:2: 1,790 stems of Rose Red Naomi 50 cm would split a bunch of 20: "
      + "set confirmed_stems to 1780 or 1800\n",
  }
}

// As a Dutch spreadsheet saves it, with a byte-order mark and CR LF.
fn exported(sheet: Str) -> Text { "\u{feff}{sheet.replace("\n", "\r\n")}\r\n" }

const dutch_export: Str = embed "../test/dutch_export.plan"

test "a Dutch spreadsheet's export may have its columns in another order" with scenarios {
  equipment = """
    trolley_height_cm;shelf_clearance_cm;bucket_height_cm;buckets_per_shelf;trolley_deposit;shelf_deposit;bucket_deposit
    220;10;30;9;150,00;12,50;2,30
    """
  products = """
    variety;length_cm;stems_per_bunch;bunches_per_bucket
    Rose Red Naomi;50;20;5
    Lily Siberia;90;10;4
    """
  buyers = "buyer;tolerance_percent\nFleurs Dupont;2,5"
  orders = """
    Buyer;Order;Notes;Quantity;Unit;Variety;Length_cm;Confirmed_stems
    Fleurs Dupont;A;dock 2, early;2240;Stems;Rose Red Naomi;50;
    ;;;;;;;
    FLEURS DUPONT;a;;5;buckets;lily siberia;90;
    """
  files = Files(exported(orders), exported(equipment), exported(products), exported(buyers))
  expect output_of("plan", files) == dutch_export
}

const quoted_notes_plan: Str = embed "../test/quoted_notes.plan"

test "a note may span lines, or have many separators" with scenarios {
  rows = """
    A,Nordic Flora,Lily Siberia,90,3,buckets,,Oslo,"Gate 4, dock 2,
    before noon"
    B,Nordic Flora,Lily Siberia,90,9,buckets,,Oslo,"a, b, c, d, e, f, g, h, i, j"
    C,Nordic Flora,Rose Red Naomi,50,4,buckets,,Oslo,
    D,Nordic Flora,Rose Red Naomi,50,13,buckets,,Oslo,
    """
  expect output_of("plan", example(notes_header + rows)) == quoted_notes_plan
}

test "a sheet with no orders has an empty summary" with scenarios {
  files = Files(orders_header)
  expect output_of("plan", files) == """
    == Summary ==

    Order  Buyer  Stems  Trolleys  Shelves  Buckets  Loose  Deposit
    Total             0         0        0        0      0    €0.00

    """
}

test "mistakes are listed by file and line, and nothing is planned" with scenarios {
  orders =
    orders_header + "A,Meyer,Rose,90,1,bunch,\nA,Meyer,Iris,60,1,bunch,\nB,Smith,Rose,90,1,bunch,\n"
  expect result_of("plan", Files(orders)) == CommandResult {
    exit_code: 1,
    stderr: "trolleys: orders.csv:3: Iris 60 cm isn't among the products\n"
      + "trolleys: orders.csv:4: Smith isn't among the buyers\n",
  }

  expect result_of("plan", Files(orders, buyers: "buyer\n")) == CommandResult {
    exit_code: 1,
    stderr: "trolleys: setup/buyers.csv:1: the header lacks tolerance_percent\n",
  }
}

test "a deposit that overflows is an error" with scenarios {
  files = Files(orders_header + "A,Meyer,Rose,90,4000000000000000000,stems,")
  expect result_of("plan", files)
    == CommandResult { exit_code: 1, stderr: "trolleys: the deposit is too large to count\n" }
}

table Magnitude   | text: Str {
  one             | "1"
  small           | "7"
  large           | "3000000000"
  half_of_largest | "4611686018427387903"
  largest         | "9223372036854775807"
}

// Runs both commands, which have to print a report or else exit with 1 and say why.
fn expect_report_or_refusal(files: Files) {
  for command in ["plan", "load"] {
    result = result_of(command, files)
    if result.exit_code == 0 {
      expect result.stderr.is_empty()
    } else {
      expect result.exit_code == 1
        and result.stdout.is_empty()
        and result.stderr.starts_with("trolleys: ")
    }
  }
}

const tolerant_buyer = "buyer,tolerance_percent\nMeyer,100"

test "no number is too large to be answered" (sizes: [Magnitude; 8], unit: Unit) with scenarios {
  [trolley, clearance, bucket, places, length, stems, bunches, quantity] = sizes
  rows = "A,Meyer,Rose,{length.text},{quantity.text},{unit.name},\nA,Meyer,Iris,1,50,buckets,"
  equipment = equipment_with("{trolley.text},{clearance.text},{bucket.text},{places.text},0,0,0.01")
  products = """
    {products_sheet.lines()[0]}
    Rose,{length.text},{stems.text},{bunches.text}
    Iris,1,1,1
    """
  expect_report_or_refusal(Files(orders_header + rows, equipment, products, tolerant_buyer))
}

test "no number is too large for a shipment" (sizes: [Magnitude; 7]) with scenarios {
  [trolley, places, length, bunches, quantity, other_length, other_quantity] = sizes
  rows = """
    A,Meyer,Rose,{length.text},{quantity.text},stems,,Tue
    B,Meyer,Iris,{other_length.text},{other_quantity.text},stems,,Tue
    B,Meyer,Rose,{length.text},50,stems,,Tue
    """
  equipment = equipment_with("{trolley.text},1,1,{places.text},0,0,0.01")
  products = """
    {products_sheet.lines()[0]}
    Rose,{length.text},1,{bunches.text}
    Iris,{other_length.text},1,1
    """
  expect_report_or_refusal(Files(shipments_header + rows, equipment, products, tolerant_buyer))
}

// Changes one byte of the orders, or cuts them off there.
test "damaged orders are answered" (position: u16, new_byte: u8?) with scenarios {
  var sheet = (orders_header + two_orders).into_bytes()
  at = Int(position) % sheet.size
  if new_byte is some(byte) { sheet[at] = byte } else { sheet.truncate(at) }
  if sheet.utf8() is none {
    expect result_of("plan", Files(sheet)).exit_code == 2
  } else {
    expect_report_or_refusal(Files(sheet))
  }
}

test "a missing file or a wrong command exits with 2" with scenarios {
  with_files(Files(orders_header), () => {
    expect run_command("plan setup x")
      == CommandResult { exit_code: 2, stderr: "trolleys: \"x\": no such file or folder\n" }
    expect run_command("plan setup").exit_code == 2
    expect run_command("--help").stdout.contains("usage")
  })
}

test "a reader that goes away ends the tool with 141" with scenarios {
  with_files(Files(orders_header + two_orders), () => {
    process = start_command("plan setup orders.csv")
    process.close_output()
    expect process.wait_for_exit(1m) == 141
  })
}

fn expect_sound_shelf(shelf: PrintedShelf, sheets: Sheets) {
  expect 1 <= shelf.buckets.size <= sheets.buckets_per_shelf

  var tallest = sheets.bucket_height_cm
  for bucket in shelf.buckets {
    flower = sheets.flower(bucket.product)
    expect 1 <= bucket.bunches <= flower.bunches_per_bucket
    expect bucket.stems == bucket.bunches * flower.stems_per_bunch
    tallest = max(tallest, flower.length_cm)
  }

  expect shelf.height_cm == tallest + sheets.clearance_cm
}

// The line that says where an order is, as the trolleys above it have it.
fn whereabouts(order: Str, load: PrintedLoad) -> Text {
  var stems = 0, buckets = 0, numbers = List<Int>()
  for at, trolley in load.trolleys {
    for bucket in trolley.shelves.flat_map(shelf => copy shelf.buckets) {
      if not bucket.product.starts_with("{order}: ") { continue }
      stems += bucket.stems
      buckets += 1
      numbers.push_unique(at + 1)
    }
  }

  var places = if numbers.size == 1 { "trolley " } else { "trolleys " }
  for at, number in numbers {
    if not numbers.has(number - 1) {
      places.add(if at == 0 { "{number}" } else { ", {number}" })
    } else if not numbers.has(number + 1) {
      places.add("-{number}")
    }
  }

  "order {order}: {stems.with_noun("stem")} in {buckets.with_noun("bucket")}, on {places}."
}

// The printed list has the confirmed order's stems, and can be loaded as it says.
fn expect_sound_load(load: PrintedLoad, sheets: Sheets) {
  expect load.stems() == sheets.stems_of(load.id)
  expect load.in_all
    == [load.stems().values().sum(), load.buckets().size, load.trolleys.size].list()
  expect sheets.rows.all(row => row.load() != load.id or row.buyer == load.buyer)

  orders = if load.id.starts_with("shipment ") { sheets.orders_in(load.id) } else { [] }
  expect load.orders == orders.map(order => whereabouts(order, load))

  for trolley in load.trolleys {
    expect trolley.limit_cm == sheets.trolley_height_cm
    expect trolley.height_cm == trolley.shelves.sum(shelf => shelf.height_cm)
    expect 0 < trolley.height_cm <= sheets.trolley_height_cm
    expect trolley.shelves.map(shelf => -shelf.height_cm).is_sorted()
    for shelf in trolley.shelves { expect_sound_shelf(shelf, sheets) }
  }
}

test "the printed loading list carries the stems on the sheet" (drawn: DrawnSheets) with scenarios {
  sheets = drawn.sheets()
  loads = read_list(output_of("load", sheets.files()))
  expect loads.map(load => load.id) == sheets.loads()
  for load in loads { expect_sound_load(load, sheets) }
}

// The counts of trolleys, shelves and buckets on a loading list.
fn containers_on(load: PrintedLoad) -> List<Int> {
  [load.trolleys.size, load.shelves().size, load.buckets().size]
}

fn deposit_on(load: PrintedLoad, sheets: Sheets) -> Int {
  counts = containers_on(load)
  counts[0] * sheets.rates[0] + counts[1] * sheets.rates[1] + counts[2] * sheets.rates[2]
}

fn loose_buckets_on(load: PrintedLoad, sheets: Sheets) -> Int {
  load.shelves()
    .map(shelf => shelf.buckets.size)
    .filter(count => count < sheets.buckets_per_shelf)
    .sum()
}

fn stems_bunches_and_buckets(buckets: [PrintedBucket]) -> List<Int> {
  [buckets.sum(bucket => bucket.stems), buckets.sum(bucket => bucket.bunches), buckets.size]
}

fn expect_plan_for(order: PrintedOrder, load: PrintedLoad, sheets: Sheets) {
  var products = Table()
  for name, buckets in load.buckets().group_by(bucket => bucket.product) {
    products[name] = stems_bunches_and_buckets(buckets)
  }

  products["Total"] = stems_bunches_and_buckets(load.buckets())
  expect order.products == products
  expect order.products.keys() == sheets.stems_of(load.id).keys() + ["Total"]

  var returnable = Table()
  for at, name in ["Trolleys", "Shelves", "Buckets"] {
    count = containers_on(load)[at]
    returnable[name] = [count, sheets.rates[at], count * sheets.rates[at]]
  }

  returnable["Total"] = [deposit_on(load, sheets)]
  expect order.returnable == returnable

  last = load.trolleys[load.trolleys.size - 1]
  expect order.last_trolley == [last.shelves.size, last.height_cm, last.limit_cm].list()
  expect order.loose_buckets == loose_buckets_on(load, sheets)
}

// The orders' invoices charge for just what's on the loading list, each by its own buckets there.
fn expect_shares_for(shipment: PrintedOrder, load: PrintedLoad, sheets: Sheets) {
  orders = sheets.orders_in(load.id)
  if orders.size == 1 {
    expect shipment.shares.is_empty()
    return
  }

  expect shipment.shares.keys() == orders
  deposit = deposit_on(load, sheets)
  expect shipment.shares.values().sum(row => row[1]) == deposit

  whole = load.buckets().size
  for order, row in shipment.shares {
    [buckets, share] = row else panic("a share's row has two numbers")
    expect buckets == load.buckets().count(bucket => bucket.product.starts_with("{order}: "))
    expect (share * whole - deposit * buckets).abs() < whole
    expect shipment.shares.all((_, other) => buckets <= other[0] or share >= other[1])
  }
}

test "the plan counts and charges for what's on the loading list" (drawn: DrawnSheets)
    with scenarios {
  sheets = drawn.sheets()
  plan = read_plan(output_of("plan", sheets.files()))
  expect plan.orders.map(order => order.id) == sheets.loads()

  var summary = Table()
  for at, load in read_list(output_of("load", sheets.files())) {
    expect_plan_for(plan.orders[at], load, sheets)
    expect_shares_for(plan.orders[at], load, sheets)
    summary[load.id] = [load.stems().values().sum()].list()
      + containers_on(load)
      + [loose_buckets_on(load, sheets), deposit_on(load, sheets)]
  }

  rows = summary.values()
  summary["total"] = List.filled_by(6, column => rows.sum(row => row[column]))
  expect plan.summary == summary
}

// Whether the plan has to warn is judged from the loading list. If it doesn't, then either the
// shelves are too high together for one trolley fewer, or trial and error finds no better stacking.
test "a load that takes more trolleys than it needs has a warning" (drawn: DrawnSheets)
    with scenarios {
  sheets = drawn.sheets()
  plan = read_plan(output_of("plan", sheets.files()))
  for at, load in read_list(output_of("load", sheets.files())) {
    heights = load.shelves().map(shelf => shelf.height_cm).sorted().reversed()
    capacity = sheets.trolley_height_cm
    if plan.orders[at].may_do is some(fewer) {
      expect heights.size > 24 and fewer < load.trolleys.size
      expect (fewer - 1) * capacity < heights.sum() <= fewer * capacity
    } else if heights.sum() <= (load.trolleys.size - 1) * capacity {
      expect heights.size <= 24
      expect fewest_by_hand(heights, capacity).max() == load.trolleys.size - 1
    }
  }
}

test "a shipment says what its orders take apart, and takes no more trolleys" (drawn: DrawnSheets)
    with scenarios {
  sheets = drawn.sheets()
  plan = read_plan(output_of("plan", sheets.files()))
  alone = read_list(output_of("load", sheets.apart().files()))
  for shipment in plan.orders {
    loads = alone.filter(load => sheets.orders_in(shipment.id).has(load.id))
    trolleys = loads.sum(load => load.trolleys.size)
    expect shipment.returnable["Trolleys"][0] <= trolleys
    expect shipment.apart
      == if loads.size == 1 {
        List<Int>()
      } else {
        [trolleys, loads.sum(load => deposit_on(load, sheets))].list()
      }
  }
}

test "the plan checks just the products that are confirmed outside the tolerance" (
  drawn: DrawnSheets,
) with scenarios {
  sheets = drawn.sheets()
  for order in read_plan(output_of("plan", sheets.files())).orders {
    var outside = sheets.stems_of(order.id)
    outside.retain((product, stems) => not is_tolerated(stems, sheets.rows_for(order.id, product)))
    expect order.checks.size == outside.size
    for at, product in outside.keys() {
      stems = outside[product].with_noun("stem")
      ordered = sheets.rows_for(order.id, product).sum(row => row.ordered_stems)
      name = if product.contains(": ") { "in order {product.replace(":", ",")}" } else { product }
      expect order.checks[at].replace("order A-", "order a-")
        .starts_with("Check: {name} is confirmed as {stems}, outside ")
      expect order.checks[at].ends_with("% tolerance of the {ordered.with_commas()} ordered.")
    }
  }
}

// Returns the sheets with the suggestion confirmed, which the buyer's tolerance has to allow.
fn confirmed(suggestion: PrintedSuggestion, id: Str, sheets: Sheets) -> Sheets {
  var changed = copy sheets
  for product, numbers in suggestion.changes {
    [stems, suggested, change, ..] = numbers else panic("a change starts with three numbers")
    expect sheets.stems_of(id).get(product) == stems
    expect change == suggested - stems and change != 0 and suggested > 0

    // Whoever confirms it is told how many rows share the stems, unless there's just one.
    rows = sheets.rows_for(id, product)
    expect numbers[3..] == [rows.size].filter(count => count > 1)
    expect not is_fixed(rows) and is_tolerated(suggested, rows)

    changed.confirm(id, product, suggested)
  }

  changed
}

fn load_of(id: Str, sheets: Sheets) -> PrintedLoad {
  read_list(output_of("load", sheets.files())).first_where(load => load.id == id)
    else panic("{id} is missing")
}

fn expect_promise_kept(suggestion: PrintedSuggestion, id: Str, sheets: Sheets) {
  before = load_of(id, sheets)
  changed = confirmed(suggestion, id, sheets)
  after = load_of(id, changed)
  expect_sound_load(after, changed)
  expect after.trolleys.size == suggestion.trolleys
  expect after.trolleys.size <= before.trolleys.size == suggestion.trolleys_before
  expect deposit_on(after, sheets) == suggestion.deposit

  summary = read_plan(output_of("plan", changed.files())).summary[id]
  expect summary[1] == suggestion.trolleys and summary[5] == suggestion.deposit

  buckets_saved = before.buckets().size - after.buckets().size
  shelves_saved = before.shelves().size - after.shelves().size
  loose = loose_buckets_on(after, sheets)
  match suggestion.action {
    "drop the last shelf by taking off" =>
      expect buckets_saved == suggestion.buckets and shelves_saved == 1 and loose == 0
    "drop the last trolley by taking off" =>
      expect buckets_saved == suggestion.buckets and after.trolleys.size < before.trolleys.size
    "fill the last shelf by adding" =>
      expect buckets_saved == -suggestion.buckets and shelves_saved == 0 and loose == 0
    else => panic("{suggestion.action} is no known action")
  }
}

test "a confirmed suggestion takes the trolleys and the deposit that it promised" (
  drawn: DrawnSheets,
) with scenarios {
  sheets = drawn.sheets()
  for order in read_plan(output_of("plan", sheets.files())).orders {
    for suggestion in order.suggestions { expect_promise_kept(suggestion, order.id, sheets) }
  }
}

// Whether the buckets that this line of the plan names can be moved, on the terms that it states.
fn can_be_moved(dead_end: Str, id: Str, sheets: Sheets) -> Bool {
  wanted = numbers_in(dead_end)[0]
  sign = if dead_end.contains("taking off") { -1 } else { 1 }
  var totals = Set.of([0])
  for product, stems in sheets.stems_of(id) {
    rows = sheets.rows_for(id, product)
    if is_fixed(rows) and dead_end.contains("confirmed stems") { continue }

    per_bunch = rows[0].flower.stems_per_bunch
    per_bucket = rows[0].flower.bunches_per_bucket * per_bunch
    step = if dead_end.contains("full bucket") { per_bucket } else { per_bunch }
    earlier = totals.keys()
    for steps in 1..=wanted * per_bucket / step {
      after = stems + sign * steps * step
      if after <= 0 or not is_tolerated(after, rows) { continue }

      // Only whole buckets are taken off, with or without the part-filled one.
      if sign < 0 and after % per_bucket != 0 and (stems - after) % per_bucket != 0 { continue }
      moved = (after.ceil_div(per_bucket) - stems.ceil_div(per_bucket)).abs()
      totals.extend(earlier.map(total => total + moved))
    }
  }

  totals.has(wanted)
}

test "where the plan finds no way, there's none on the terms that it states" (drawn: DrawnSheets)
    with scenarios {
  // Everything fits on one trolley, so that only the quantities can be in the way.
  sheets = Sheets { ..drawn.sheets(), trolley_height_cm: 1_000_000_000 }
  for order in read_plan(output_of("plan", sheets.files())).orders {
    for dead_end in order.dead_ends {
      expect not can_be_moved(dead_end, order.id, sheets)
      expect dead_end.contains("without changing confirmed stems") == sheets.stems_of(order.id)
        .any((product, _) => is_fixed(sheets.rows_for(order.id, product)))
    }
  }
}
