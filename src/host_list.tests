test "a full list still takes the hosts that it has, and notes any other" {
  var list = HostList.new()
  for number in 0..max_hosts { list.add("h{number}.example") }
  list.add("h0.example")
  expect not list.has_overflowed
  list.add("other.example")
  expect list.has_overflowed and list.hosts.size == max_hosts
}
