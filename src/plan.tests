import ./samples { drive_at, due_in, pool_after, sas, sata }

test "what's to order for a site is listed by capacity, and then by interface" {
  kinds = [Kind { capacity_gb: 8000, interface: "nvme" }, sata, sas]
  spares = pool_after([], kinds.map(kind => (drive_at("ams", kind.interface, kind), due_in(1))))
  expect what_to_order(spares, OnOrder.new([], none), Map()).map(row => row.item.kind)
    == kinds.reversed()
}
