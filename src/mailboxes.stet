// The mail address of a zone's administrator, which an SOA record holds in the form of a name.

import ./names { Name }
import ./strings

// `user` becomes one label, but unlike a Name's labels it may hold dots and other punctuation.
pub type Mailbox { pub readonly user: Text, pub readonly domain: Name }

Mailbox is Equal

pub Mailbox is Shown, FromText {
  misfit = "must be a mail address"

  fn text(self) -> Text { "{@user}@{@domain.absolute.trim_suffix(".")}" }
  fn read(text: Str) -> Mailbox? {
    Mailbox(text) catch _ { return none }
  }
}

pub data BadMailbox { text: Text }

pub BadMailbox is Shown {
  fn text(self) -> Text {
    "\"{@text}\" isn't a mail address that fits in a domain name"
  }
}

// Reads an address such as hostmaster@example.com.
pub fn Mailbox.new(text: Str) -> Mailbox fails BadMailbox {
  (user, some(domain_text)) = text.cut_last('@') else fail BadMailbox { text }
  domain = Name(domain_text) catch _ { fail BadMailbox { text } }
  fits = 1 <= user.size <= names.max_label_size
    and user.size + 1 + domain.absolute.size <= names.max_name_size
  if not fits or domain.is_root() or domain.is_wildcard() { fail BadMailbox { text } }
  Mailbox { user, domain }
}

const plain_in_label = ascii_set_where(c => c.is_letter() or c.is_digit() or c is '-' | '_' | '+')

// Returns the absolute name that stands for this address in a zone file.
pub fn Mailbox.as_name(self) -> Text { "{strings.escape(@user, plain_in_label)}.{@domain}" }
