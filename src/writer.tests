import addr
import ./mailboxes { Mailbox }
import ./records { Mx, Record, Soa, Srv, Timers }

fn record(name: Str, take data: Data) -> Record { Record { name: Name(name), ttl: 300, data } }

fn address(text: Str) -> Data { :address(addr.parse(text) else panic("not an address")) }

test "each type of record is written, with the zone's own names shortened" {
  soa = Soa {
    primary: Name("ns.example.com"),
    contact: Mailbox("a.b@example.com"),
    timers: Timers {},
  }

  srv = Srv { priority: 1, weight: 2, port: 5060, target: Name("example.com") }
  zone = Snapshot {
    origin: Name("example.com"),
    serial: 42,
    records: [
      record("example.com", :soa(soa)),
      record("example.com", :ns(Name("ns.example.net"))),
      record("example.com", :mx(Mx { preference: 0, server: Name(".") })),
      record("example.com", :txt("v=spf1 -all")),
      record("_sip._tcp.example.com", :srv(srv)),
      record("a-name-wider-than-its-column.example.com", :ptr(Name("ns.example.com"))),
      record("ns.example.com", address("192.0.2.1")),
      record("ns.example.com", address("2001:DB8:0::1")),
      record("*.web.example.com", :cname(Name("notexample.com"))),
    ],
  }

  expect zone_text(zone) == """
    $ORIGIN example.com.
    @                       300    IN SOA   ns a\\.b.example.com. 42 7200 900 1209600 300
    @                       300    IN NS    ns.example.net.
    @                       300    IN MX    0 .
    @                       300    IN TXT   "v=spf1 -all"
    _sip._tcp               300    IN SRV   1 2 5060 @
    a-name-wider-than-its-column 300    IN PTR   ns
    ns                      300    IN A     192.0.2.1
    ns                      300    IN AAAA  2001:db8::1
    *.web                   300    IN CNAME notexample.com.

    """
}
