{
  "zones": [
    {"origin": "example.com", "servers": ["ns1.example.com", "ns.example.net"], "contact": "dns.team@example.com"},
    {"origin": "2.0.192.in-addr.arpa", "servers": ["ns1.example.com"], "contact": "dns.team@example.com"}
  ],
  "hosts": [
    {"name": "ns1.example.com", "addresses": ["192.0.2.1"]},
    {"name": "web.example.com", "addresses": ["192.0.2.10", "2001:db8::10"], "ttl": 300},
    {"name": "mail.example.com", "addresses": ["192.0.2.25"]},
    {"name": "ns.lab.example.com", "addresses": ["192.0.2.53"]},
    {"name": "printer.lab.example.com", "addresses": ["198.51.100.7"]}
  ],
  "aliases": [{"name": "www.example.com", "target": "web.example.com"}],
  "mail_servers": [{"domain": "example.com", "server": "mail.example.com"}],
  "services": [{"name": "_imaps._tcp.example.com", "target": "mail.example.com", "port": 993}],
  "texts": [
    {"name": "example.com", "value": "v=spf1 mx -all"},
    {"name": "mail._domainkey.example.com", "value": "v=DKIM1; p=bjQLnP+zepicpUTmu3gKLHiQHT+zNzh2hRGjBhevoB1L9RIvNEVUxTveLruM0rfj0WAK1jHDhaXXzOI8d4VFmtvBtMkA/+SNV1tdpcY4BAEl9l2w/j4kSUt26phkV9mGCE/tCLl4r019GWp0RqhrWACeY2thHbFiEbZamq3/KcXlLZxQjFAjRzRNjAetkcvWBor8df9ikvBioJyjgcieced7mprp4wsNvbb1EKJk753ngVAde2uSronrBZxat0PbZ1humPrSfaC5lovAOaHvNMk5ubjlI6i++J1HhgjF7PY="}
  ],
  "delegations": [{"name": "lab.example.com", "servers": ["ns.lab.example.com"]}]
}
