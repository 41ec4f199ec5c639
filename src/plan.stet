// What a caller describes. Every name is a full name, and nothing says which zone it's in. A `ttl`
// that's left out is that of the zone where the record is written.

import addr { Addr }
import json { Json }
import ./mailboxes { Mailbox }
import ./names { Name }
import ./records { Seconds, TextValue, Timers }

pub data Plan {
  zones: List<Zone>,
  hosts: List<Host> = [],
  aliases: List<Alias> = [],
  mail_servers: List<MailServer> = [],
  services: List<Service> = [],
  texts: List<TextEntry> = [],
  pointers: List<Pointer> = [],
  delegations: List<Delegation> = [],
  caa_records: List<CaaEntry> = [],
  sshfp_records: List<SshfpEntry> = [],
  tlsa_records: List<TlsaEntry> = [],
  ds_records: List<DsEntry> = [],
  other_records: List<OtherEntry> = [],
}

Plan is Json

// A zone to write a file for. Its primary server is the first of `servers`, unless it names
// another.
pub data Zone {
  origin: Name,
  servers: List<Name>,
  contact: Mailbox,
  primary: Name? = none,
  ttl: Seconds = 3600,
  timers: Timers = Timers {},
  range: AddressRange? = none,
}

// The IPv4 addresses that a classless reverse zone holds, with both ends included. They may differ
// only in their last number, which is an address's name in that zone. It's used only for addresses
// whose usual reverse name is in none of the plan's zones.
pub data AddressRange { first: Addr, last: Addr }

// With `has_reverse`, each address that's in a reverse zone of the plan points back to this name.
pub data Host { name: Name, addresses: List<Addr>, ttl: Seconds? = none, has_reverse: Bool = true }

pub data Alias { name: Name, target: Name, ttl: Seconds? = none }

// `server` takes the mail for `domain`. Senders try the lowest preference first.
pub data MailServer { domain: Name, server: Name, preference: u16 = 10, ttl: Seconds? = none }

// `name` has the service and the protocol in front, as in _sip._tcp.example.com (RFC 2782).
pub data Service {
  name: Name,
  target: Name,
  port: u16,
  priority: u16 = 0,
  weight: u16 = 0,
  ttl: Seconds? = none,
}

// `value` is the whole text, with no quotes or escapes.
pub data TextEntry { name: Name, value: TextValue, ttl: Seconds? = none }

// A PTR record. It takes the place of any that would be derived for `name`, which for an address is
// `Name.reverse_of(address)`.
pub data Pointer { name: Name, target: Name, ttl: Seconds? = none }

// Hands a subdomain to other name servers. A zone of the plan needs none, since it gets its own.
pub data Delegation { name: Name, servers: List<Name>, ttl: Seconds? = none }

// Says who may issue certificates for `name` (RFC 8659). `tag` is 1 to 15 ASCII letters or digits,
// in either case. `value` has no quotes or escapes.
pub data CaaEntry { name: Name, flags: u8 = 0, tag: Text, value: Text, ttl: Seconds? = none }

// The fingerprint of a host's SSH key (RFC 4255), in hex.
pub data SshfpEntry {
  name: Name,
  algorithm: u8,
  fingerprint_type: u8,
  fingerprint: Text,
  ttl: Seconds? = none,
}

// Pins a certificate (RFC 6698). `name` has the port and the protocol in front, as in
// _443._tcp.example.com, and `data` is in hex.
pub data TlsaEntry {
  name: Name,
  usage: u8,
  selector: u8,
  matching_type: u8,
  data: Text,
  ttl: Seconds? = none,
}

// The digest of a signed subdomain's key (RFC 4034), in hex. It's written in the zone above `name`,
// beside the delegation.
pub data DsEntry {
  name: Name,
  key_tag: u16,
  algorithm: u8,
  digest_type: u8,
  digest: Text,
  ttl: Seconds? = none,
}

// A record of a type that has no entry of its own, by the type's number. `data` is its wire form in
// hex, and nothing checks that it suits the type.
pub data OtherEntry { name: Name, number: u16, data: Text, ttl: Seconds? = none }
