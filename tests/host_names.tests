import zonefile { Name, Plan, build, find_warnings }
import ./helpers { delegation, host, illegal_host_name, lines, txt, warnings_of, zone }

test "each set of addresses at a name that no host may have is published, with a warning" {
  plan = Plan {
    zones: [zone("example.com")],
    hosts: ["192.0.2.7", "192.0.2.8", "2001:db8::7"].map(at => host("my_db.example.com", at)),
  }

  (files, _) = build(plan, [])
  expect lines(files[0]).count(line => line.starts_with("my_db ")) == 3
  expect find_warnings(files).map(warning => "{warning}") == ["A", "AAAA"].map(
    kind => "the {kind} records of my_db.example.com. in example.com. have a name that no host may have, "
      + "with _ or /, or a label that begins or ends with -"
  )
}

test "a hyphen may only be within a host's label, and other types may have any name" {
  plan = Plan {
    zones: [zone("example.com")],
    hosts: ["db-", "a.-b", "*", "3com", "xn--bcher-kva"].map(
      name => host("{name}.example.com", "192.0.2.7")
    ),
    texts: [txt("_dmarc.example.com", "v=DMARC1")],
  }

  expect warnings_of(plan) == [
    illegal_host_name("example.com", "a.-b.example.com"),
    illegal_host_name("example.com", "db-.example.com"),
  ]
}

test "a host's name is judged in each zone that publishes it, even as glue" {
  var plan = Plan {
    zones: [zone("example.com")],
    hosts: [host("ns_1.lab.example.com", "192.0.2.53"), host("my_vm.lab.example.com", "192.0.2.9")],
    delegations: [delegation("lab.example.com", "ns_1.lab.example.com")],
  }

  expect build(plan, []).1.map(report => report.record.name) == [Name("my_vm.lab.example.com")]
  expect warnings_of(plan) == [illegal_host_name("example.com", "ns_1.lab.example.com")]

  plan.zones.push(zone("lab.example.com", server: "ns_1.lab.example.com"))
  expect warnings_of(plan) == [
    illegal_host_name("example.com", "ns_1.lab.example.com"),
    illegal_host_name("lab.example.com", "my_vm.lab.example.com"),
    illegal_host_name("lab.example.com", "ns_1.lab.example.com"),
  ]
}
