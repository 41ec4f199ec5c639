// The work of a build and its warnings has to grow in step with its plan.

import addr { Addr }
import tasks
import zonefile {
  AddressRange, Alias, Delegation, Host, MailServer, Name, Plan, Pointer, Zone, build,
  find_warnings,
}
import ./helpers { alias, caa, delegation, ds, host, other, zone }

// How many entries of each kind a plan has. At this size, a step for each pair of them is too many.
const size = 2000

// A test counts CPU time in steps, so this doesn't depend on the machine or on how busy it is.
fn expect_prompt_build(plan: Plan) {
  limits = tasks.Limits { cpu: :total(24us * size), memory: 10_000 * size }
  expect tasks.isolated(limits, () => {
    (files, _) = build(plan, []) catch _ { return }  // A refusal has to be prompt too.
    _ = find_warnings(files)
  }) succeeds
}

test "each customer's zone may list the name server that they all share" {
  expect_prompt_build(Plan {
    zones: [zone("x")] + List.filled_by(size, n => zone("customer{n}", server: "ns.x")),
    hosts: List.filled(size, host("ns.x", "192.0.2.1")),
  })
}

fn nth_address(n: Int) -> Addr { :v4(0x0a00_0000 + u32(n)) }

test "every reverse name may be an alias, of itself or of the next one" {
  step = each(0, 1)
  expect_prompt_build(Plan {
    zones: [zone("x"), zone("10.in-addr.arpa")],
    hosts: List.filled_by(size, n => Host { name: Name("h{n}.x"), addresses: [nth_address(n)] }),
    aliases: List.filled_by(size, n => Alias {
      name: Name.reverse_of(nth_address(n)),
      target: Name.reverse_of(nth_address(n + step)),
    }),
  })
}

test "every host may have a classless zone of its own, with a narrow range or a wide one" {
  width = each(1, 256)
  expect_prompt_build(Plan {
    zones: [zone("x")] + List.filled_by(size, n => Zone {
      ..zone("range{n}"),
      range: AddressRange { first: nth_address(n * width), last: nth_address((n + 1) * width - 1) },
    }),
    hosts: List.filled_by(size, n => Host {
      name: Name("h{n}.x"),
      addresses: [nth_address(n * width)],
    }),
  })
}

test "a chain of aliases may run through a wildcard at every step" {
  loop_size = each(size, size + 1)
  expect_prompt_build(Plan {
    zones: [zone("x")],
    aliases: List.filled_by(size, n => alias("*.w{n}.x", "any.w{(n + 1) % loop_size}.x")),
  })
}

test "every delegation may have a DS record, whether it's published or hidden" {
  prefix = each("", "below.")
  expect_prompt_build(Plan {
    zones: [zone("x")],
    delegations: List.filled_by(size, n => delegation("d{n}.x", "ns.example.net")),
    ds_records: List.filled_by(size, n => ds("{prefix}d{n}.x")),
  })
}

test "one name may have a large set, and many types" {
  expect_prompt_build(Plan {
    zones: [zone("x")],
    caa_records: List.filled_by(size, n => caa("x", "issue", "ca{n}.net")),
    other_records: List.filled_by(size, n => other("x", u16(1000 + n), "00")),
  })
}

test "every host's name and every target may get a warning" {
  expect_prompt_build(Plan {
    zones: [zone("x")],
    hosts: List.filled_by(size, n => Host { name: Name("h_{n}.x"), addresses: [nth_address(n)] }),
    aliases: List.filled_by(size, n => alias("a{n}.x", "h_{n}")),
  })
}

// What the nth entry of a kind refers to. Entries may all meet at one name, stay apart, or form a
// chain.
type Spot = common | own | own_reverse | next_reverse

fn Spot.nth_name(self, n: Int) -> Name {
  match self {
    :common => Name("common.x")
    :own => Name("own{n}.x")
    :own_reverse => Name.reverse_of(nth_address(n))
    :next_reverse => Name.reverse_of(nth_address(n + 1))
  }
}

type EntryKind = zone | delegation | alias | pointer | mail_server

fn add(edit plan: Plan, kind: EntryKind, name: Name, target: Name) {
  match kind {
    :zone => plan.zones.push(Zone { ..zone(name.absolute), servers: [target] })
    :delegation => plan.delegations.push(Delegation { name, servers: [target] })
    :alias => plan.aliases.push(Alias { name, target })
    :pointer => plan.pointers.push(Pointer { name, target })
    :mail_server => plan.mail_servers.push(MailServer { domain: name, server: target })
  }
}

// Pointers and glue come from matching hosts with other entries, so every plan has both.
test "work grows in step with the plan, however its entries refer to each other" {
  set_time_limit(120s)
  host_spot = each(Spot.common, :own)
  is_address_shared = each(false, true)
  kind = each(EntryKind.all)
  name_spot = each(Spot.common, :own, :own_reverse)
  target_spot = each(Spot.all)

  var plan = Plan { zones: [zone("x"), zone("10.in-addr.arpa")] }
  for n in 0..size {
    address = nth_address(if is_address_shared { 0 } else { n })
    plan.hosts.push(Host { name: host_spot.nth_name(n), addresses: [address] })
    add(edit plan, kind, name_spot.nth_name(n), target_spot.nth_name(n))
  }

  expect_prompt_build(plan)
}
