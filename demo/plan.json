{
  "zones": [
    {"origin": "example.com", "servers": ["ns1.example.com", "ns.example.net"], "contact": "dns.team@example.com"},
    {"origin": "2.0.192.in-addr.arpa", "servers": ["ns1.example.com"], "contact": "dns.team@example.com"}
  ],
  "hosts": [
    {"name": "ns1.example.com", "addresses": ["192.0.2.1"]},
    {"name": "web.example.com", "addresses": ["192.0.2.10", "2001:db8::10"], "ttl": 300},
    {"name": "mail.example.com", "addresses": ["192.0.2.25"]},
    {"name": "ns.lab.example.com", "addresses": ["192.0.2.53"]},
    {"name": "printer.lab.example.com", "addresses": ["198.51.100.7"]}
  ],
  "aliases": [{"name": "www.example.com", "target": "web.example.com"}],
  "mail_servers": [{"domain": "example.com", "server": "mail.example.com"}],
  "services": [{"name": "_imaps._tcp.example.com", "target": "mail.example.com", "port": 993}],
  "texts": [
    {"name": "example.com", "value": "v=spf1 mx -all"},
    {"name": "mail._domainkey.example.com", "value": "v=DKIM1; p=bjQLnP+zepicpUTmu3gKLHiQHT+zNzh2hRGjBhevoB1L9RIvNEVUxTveLruM0rfj0WAK1jHDhaXXzOI8d4VFmtvBtMkA/+SNV1tdpcY4BAEl9l2w/j4kSUt26phkV9mGCE/tCLl4r019GWp0RqhrWACeY2thHbFiEbZamq3/KcXlLZxQjFAjRzRNjAetkcvWBor8df9ikvBioJyjgcieced7mprp4wsNvbb1EKJk753ngVAde2uSronrBZxat0PbZ1humPrSfaC5lovAOaHvNMk5ubjlI6i++J1HhgjF7PY="}
  ],
  "delegations": [{"name": "lab.example.com", "servers": ["ns.lab.example.com"]}],
  "caa_records": [
    {"name": "example.com", "tag": "issue", "value": "letsencrypt.org"},
    {"name": "example.com", "flags": 128, "tag": "iodef", "value": "mailto:sec@example.com"}
  ],
  "sshfp_records": [
    {"name": "web.example.com", "algorithm": 4, "fingerprint_type": 2, "fingerprint": "ca978112ca1bbdcafac231b39a23dc4da786eff8147c4e72b9807785afee48bb"}
  ],
  "tlsa_records": [
    {"name": "_25._tcp.mail.example.com", "usage": 3, "selector": 1, "matching_type": 1, "data": "3e23e8160039594a33894f6564e1b1348bbd7a0088d42c4acb73eeaed59c009d"}
  ],
  "ds_records": [
    {"name": "lab.example.com", "key_tag": 12345, "algorithm": 13, "digest_type": 2, "digest": "2E7D2C03A9507AE265ECF5B5356885A53393A2029D241394997265A1 A25AEFC6"}
  ],
  "other_records": [{"name": "web.example.com", "number": 65, "data": "0001 00 0001 0003 026832"}]
}
