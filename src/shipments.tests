import ./order_sheet { read_orders }
import ./samples { sample_setup, shipments_header }

test "a shipment stands where its first row does, with its lines order by order" {
  rows = """
    A,Meyer,Tulip,40,1,bunch,,b
    B,Meyer,Rose,90,1,bunch,,
    C,Meyer,Rose,50,1,bunch,,B
    D,Meyer,Rose,90,1,bunch,,
    A,Meyer,Rose,90,1,bunch,,B
    E,Meyer,Rose,90,1,bunch,,Wed
    """
  found = shipments_of(read_orders(shipments_header + rows, sample_setup())).map(shipment => {
    lines = shipment.lines.map(line => "{line.order} {line.product.length_cm}")
    "{shipment.kind.name} {shipment.id}: {lines.join(", ")}"
  })

  expect found.join("; ")
    == "shipment b: A 40, A 90, C 50; order B: B 90; order D: D 90; shipment Wed: E 90"
}
