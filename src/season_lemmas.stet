// The lemmas behind the claims about a season.
part of season

proof fn idle_growers_add_nothing(deliveries: [Delivery]) {
  require every delivery in deliveries { delivery.missed.total() <= delivery.allotment.loads }

  spec listed = deliveries.filter(delivery => delivery.allotment.loads > 0)
  claim all_loads(listed) == all_loads(deliveries)
  claim every group: Text { loads_from(listed, group) == loads_from(deliveries, group) }
}

// A group's total is the same whether its growers are found by its name or by its position.
proof fn name_finds_group_total(
  deliveries: [Delivery],
  name: Text,
  requests: [Request],
  loads: [Int],
  group: Int,
) {
  require requests.size == deliveries.size, loads.size == deliveries.size
  require every at, delivery in deliveries {
    loads[at] == delivery.arrived()
      and (delivery.allotment.group == name) == (requests[at].group == group)
  }

  claim loads_from(deliveries, name) == sharing.group_total(requests, loads, group)
}
