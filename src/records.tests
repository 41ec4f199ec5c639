fn address(name: Str, text: Str, ttl: Seconds = 60) -> Record {
  Record { name: Name(name), ttl, data: :address(addr.parse(text) else panic("not an address")) }
}

fn mail(preference: u16, server: Str) -> Record {
  Record { name: Name("x"), ttl: 60, data: :mx(Mx { preference, server: Name(server) }) }
}

fn service(priority: u16, weight: u16, port: u16, target: Str) -> Record {
  Record {
    name: Name("x"),
    ttl: 60,
    data: :srv(Srv { priority, weight, port, target: Name(target) }),
  }
}

expect tidy([]) == []

test "a name comes just before the names beneath it" {
  ordered = [".", "x", "*.x", "a.x", "z.a.x", "a-b.x", "ab.x", "a.z.x", "a.y"].map(
    name => address(name, "192.0.2.1")
  )
  expect tidy(ordered.reversed()) == ordered
}

test "a name's records are sorted by type, and then by value" {
  ordered = [
    address("x", "192.0.2.9"),
    address("x", "192.0.2.10"),
    address("x", "::1"),
    mail(5, "z"),
    mail(10, "a"),
    mail(10, "b"),
    mail(256, "a"),
  ]
  expect tidy(ordered.reversed()) == ordered
}

test "services are sorted by priority, weight, port and target, in that order" {
  var ordered = List<Record>()
  numbers: List<u16> = [1, 256]
  for priority in numbers {
    for weight in numbers {
      for port in numbers {
        for target in ["z.a", "a.z"] { ordered.push(service(priority, weight, port, target)) }
      }
    }
  }

  expect tidy(ordered.reversed()) == ordered
}

test "repeats are dropped, and records of one name and type share their lowest TTL" {
  given = [
    address("x", "192.0.2.1", 300),
    address("x", "192.0.2.2", 30),
    address("X.", "192.0.2.1", 60),
    address("x", "::1", 900),
    address("y", "192.0.2.1", 600),
  ]
  expect tidy(given) == [
    address("x", "192.0.2.1", 30),
    address("x", "192.0.2.2", 30),
    address("x", "::1", 900),
    address("y", "192.0.2.1", 600),
  ]
}
