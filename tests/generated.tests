// Compares whole builds with the model. The files are read back from their text.

import json
import random
import time
import zonefile { Name, Plan, SerialDate, Service, Snapshot, build, find_warnings }
import ./helpers { alias, host, mail, zone }
import ./model { line_of, model }
import ./plans { At, Digest, Item, Items, Place, Range, Small, TypeNumber, plan_of }
import ./reader
import ./warning_model { model_warnings }

// Returns whether the plan was accepted.
fn compare_with_model(plan: Plan) -> Bool {
  expected = model(plan)
  (files, hidden) = build(plan, []) catch zonefile.Problem(problem) {
    expect expected.problems.has(problem)
    return false
  }

  expect expected.problems == []
  loaded = files.map(file => reader.load(file.text()))
  expect loaded.map(zone => (zone.origin, zone.lines)) == expected.files
  expect hidden == expected.hidden
  expect find_warnings(files) == model_warnings(loaded)

  // The proofs are about snapshots, so a file has to say just what its snapshot does.
  expect loaded.map(zone => zone.lines) == files.map(file => file.snapshot.records.map(line_of))
  true
}

test "a plan is built or refused as the model says" (items: Items) {
  var kept = List<Item>()
  for item in items {
    if compare_with_model(plan_of(kept + [item])) { kept.push(item) }
  }
}

// Generated plans seldom have two ranges and a host in one of them.
test "any two ranges are used or refused as the model says" {
  _ = compare_with_model(plan_of([
    :classless_zone(:b, each(Range.all)),
    :classless_zone(each(Place.classless, :in_range, :root), each(Range.all)),
    :host(:a, [each(At.all)], none, true),
  ]))
}

// Generated plans seldom have a DS record at a delegation, so this tries every way to divide a
// branch.
test "a DS record is published, hidden or refused as the model says" {
  branch = [Place.a, :in_a, :deep]
  var items: List<Item> = [
    :ds(each(Place.top, :a, :in_a, :deep, :root), [(:high, 1, :short), (:low, 2, :sha256)], none),
  ]
  for place in branch {
    if each(false, true) { items.push(:child_zone(place, [:first], none, 1)) }
    if each(false, true) { items.push(:delegate(place, [:first], 2)) }
  }

  if each(false, true) { items.push(:root_zone) }
  _ = compare_with_model(plan_of(items))
}

// Generated plans seldom have many types at one name.
test "every type is ordered among the others as the model says" {
  keys: List<(Small, Digest)> = [(1, :short), (0, :long)]
  expect compare_with_model(plan_of([
    :other(:a, [(each(TypeNumber.all[..5]), :short), (each(TypeNumber.all[..5]), :long)], 1),
    :caa(:a, [:critical, :short], 2),
    :tlsa(:a, [(1, 0, :short), (0, 1, :short)], none),
    :sshfp(:a, keys, 3),
    :pointer(:a, :b, none),
    :text(:a, :low, none),
  ]))
}

// Generated plans seldom have a long chain of aliases, so this tries all the ways to link three.
test "any three aliases get the warnings that the model says" {
  var items: List<Item> = [
    :mail(:top, [(:low, :a), (:low, :deep)], none),
    each(
      Item.host(:deep, [:nine], none, true),
      :alias(:top_wildcard, :b, none),
      :delegate(:b, [:first], none),
    ),
  ]

  for name in [Place.a, :in_b, :nine] {
    items.push(:alias(name, each(Place.a, :b, :in_a, :in_b, :nine, :outside), none))
  }

  expect compare_with_model(plan_of(items))
}

// Generated plans have few spellings of a name.
test "a target of any shape gets the warning that the model says" {
  target = each("", "a.", "1.", "1.2.3.") + each("x", "y", "0", "53", "5a", "a5", "5-3", "-5")
  var plan = plan_of([])
  if each(false, true) { plan.zones.push(zone("53")) }
  plan.aliases = [alias("a.x", target), alias("b.x", "a.x"), alias("1.0.192.in-addr.arpa", target)]
  plan.mail_servers = [mail("x", target)]
  plan.services = [Service { name: Name("x"), target: Name(target), port: 1 }]
  plan.zones.push(zone("z.ip6.arpa", server: target))
  expect compare_with_model(plan)
}

test "a host's name of any shape gets the warnings that the model says" {
  label = each("a", "-", "_", "/") + each("", "1", "-", "_") + each("", "a", "-")
  name = each("{label}.x", "*.{label}.x", "a.{label}")
  var plan = plan_of([:root_zone])
  plan.hosts.extend(["192.0.2.9", "192.0.2.10", "2001:db8::1f"].map(at => host(name, at)))
  plan.mail_servers = [mail(name, name)]
  expect compare_with_model(plan)
}

fn is_acceptable(items: [Item]) -> Bool { model(plan_of(items)).problems.is_empty() }

// Most long lists would be refused, so this keeps just the items that leave a plan acceptable.
fn acceptable(items: [Item]) -> List<Item> {
  var kept = List<Item>()
  for item in items {
    if is_acceptable(kept + [item]) { kept.push(item) }
  }

  kept
}

fn texts_by_origin(items: [Item]) -> Map<Name, Text> {
  Map.of(build(plan_of(items), []).0, file => (file.snapshot.origin, file.text()))
}

test "the plan's order doesn't show in the files" (items: Items, seed: u32) {
  kept = acceptable(items)
  var shuffled = copy kept, rng = random.new(seed)
  rng.shuffle(edit shuffled)
  expect texts_by_origin(shuffled) == texts_by_origin(kept)
}

test "a serial advances exactly when the rest of its file changes" (steps: Items) {
  var items = List<Item>(), saved = Map<Name, Text>(), served = Map<Name, Text>()
  for step in steps {
    // A step adds its item, or takes it away if it's already there.
    next = if items.has(step) { items.filter(item => item != step) } else { items + [step] }
    if not is_acceptable(next) { continue }
    items = next

    previous = saved.values().map(text => json.decode_saved<Snapshot>(text))
    for file in build(plan_of(items), previous).0 {
      origin = file.snapshot.origin
      if served.get(origin) is some(text) {
        before = reader.load(text)
        after = reader.load(file.text())
        expect file.is_changed == (after.lines != before.lines)
        expect if file.is_changed { after.serial == before.serial + 1 } else { file.text() == text }
      }

      saved[origin] = json.encode(file.snapshot)
      served[origin] = file.text()
    }
  }
}

// Counts from 2000-01-01 to 2099-12-31.
type Days = Int where 0 <= it < 36_525

fn date_after(days: Days) -> SerialDate {
  date = time.Date { year: 2000, month: 1, day: 1 }.plus_days(days) else panic("not a date")
  SerialDate("{date}")
}

fn first_serial(today: SerialDate) -> Text { "{today.date}".replace("-", "") + "00" }

test "a date changes nothing in a build but its serials" (items: Items, days: Days) {
  plan = plan_of(acceptable(items))
  today = date_after(days)
  (undated, undated_hidden) = build(plan, [])
  (dated, hidden) = build(plan, [], today)
  expect dated.map(file => file.text())
    == undated.map(file => file.text().replace(" 1 7200 ", " {first_serial(today)} 7200 "))
  expect hidden == undated_hidden
  expect find_warnings(dated) == find_warnings(undated)
}

// Each step is the address of the zone's only host, and the build's date.
test "a served serial follows the dates, in any order, and never goes back" (
  start: u32,
  steps: List<(At, Days?)>,
) {
  var last = Snapshot { origin: Name("x"), serial: start, records: [] }, last_at: At? = none
  for (at, days) in steps {
    today = days.map(date_after)
    var expected = Int(last.serial)
    if at != last_at {
      expected = if expected == 4_294_967_295 { 1 } else { expected + 1 }
      if today is some(day) {
        dated = first_serial(day).to_int() else panic("not a number")
        if dated > last.serial or last.serial - dated > 2_147_483_648 { expected = dated }
      }
    }

    file = build(plan_of([:host(:a, [at], none, false)]), [last], today).0[0]
    expect reader.load(file.text()).serial == expected
    expect file.is_changed == (at != last_at)
    last = file.snapshot
    last_at = at
  }
}
