// A build's work has to grow in step with its plan.

import addr { Addr }
import tasks
import zonefile { Alias, Host, Name, Plan, build }
import ./helpers { host, zone }

// How many entries of each kind a plan has. At this size, a step for each pair of them is too many.
const size = 2000

// A test counts CPU time in steps, so this doesn't depend on the machine or on how busy it is.
fn expect_prompt_build(plan: Plan) {
  limits = tasks.Limits { cpu: :total(24us * size), memory: 10_000 * size }
  expect tasks.isolated(limits, () => {
    _ = build(plan, []) catch _ {}  // A refusal has to be prompt too.
  }) succeeds
}

test "each customer's zone may list the name server that they all share" {
  expect_prompt_build(Plan {
    zones: [zone("x")] + List.filled_by(size, n => zone("customer{n}", server: "ns.x")),
    hosts: List.filled(size, host("ns.x", "192.0.2.1")),
  })
}

fn nth_address(n: Int) -> Addr { :v4(0x0a00_0000 + u32(n)) }

test "every reverse name may be an alias, of itself or of the next one" {
  step = each(0, 1)
  expect_prompt_build(Plan {
    zones: [zone("x"), zone("10.in-addr.arpa")],
    hosts: List.filled_by(size, n => Host { name: Name("h{n}.x"), addresses: [nth_address(n)] }),
    aliases: List.filled_by(size, n => Alias {
      name: Name.reverse_of(nth_address(n)),
      target: Name.reverse_of(nth_address(n + step)),
    }),
  })
}
