// Judges a POSIX access control list, in the form that Linux gives as an extended attribute.
import system { FsError }

// A folder's default ACL is handed down to what's made in it, whatever the umask.
pub table Kind | attribute: Str {
  access       | "system.posix_acl_access"
  default      | "system.posix_acl_default"
}

// What's known of one ACL. Having none is harmless.
pub type Judgment = harmless | lets_others_write | malformed | unreadable(FsError)

// Whom a rule is for. The mask limits the rights of groups and named users.
table Tag      | code: u16 {
  owner        | 0x01
  named_user   | 0x02
  owning_group | 0x04
  named_group  | 0x08
  mask         | 0x10
  other        | 0x20
}

data Rule { tag: Tag, allows_write: Bool }

const version = 2
const header_size = 4
const rule_size = 8  // a tag and rights of 16 bits each, and then the id of whoever is named
const all_rights = 0o7
const write_right = 0o2

// Whether a rule with that tag has the write bit, going by the bytes alone.
spec fn gives_write(acl: [u8], tag: Int) -> Bool {
  any at in 0..acl.size / 8 { acl[4 + 8 * at] == tag and (acl[6 + 8 * at] & 2) != 0 }
}

pub spec fn is_open(kind: Kind, acl: [u8]) -> Bool {
  ((gives_write(acl, 0x02) or gives_write(acl, 0x08)) and gives_write(acl, 0x10))
    or (kind is :default and gives_write(acl, 0x20))
}

pub fn judge(kind: Kind, acl: [u8]) -> Judgment {
  claim if result is :harmless { not is_open(kind, acl) }

  rules = decode(acl) else return :malformed
  if not is_well_formed(rules) { return :malformed }

  writers = rules.filter(rule => rule.allows_write).map(rule => rule.tag)
  has_named_writer = writers.has(:mask) and (writers.has(:named_user) or writers.has(:named_group))

  // In an access ACL, the rule for everyone else is part of the mode, and is judged with that.
  if has_named_writer or (kind is :default and writers.has(:other)) {
    :lets_others_write
  } else {
    :harmless
  }
}

fn decode(acl: [u8]) -> List<Rule>? {
  claim if result is some(rules) {
    every tag: Tag {
      if gives_write(acl, tag.code) { rules.has(Rule { tag, allows_write: true }) }
    }
  }

  if acl.le32(0) != version or (acl.size - header_size) % rule_size != 0 { return none }

  var rules = List<Rule>()
  for number in 0..acl.size / rule_size {
    at = header_size + number * rule_size
    (code, rights) = (try acl.le16(at), try acl.le16(at + 2))
    tag = try Tag.all.first_where(known => known.code == code)
    if rights > all_rights { return none }
    rules.push(Rule { tag, allows_write: (rights & write_right) != 0 })
  }

  rules
}

fn is_well_formed(rules: [Rule]) -> Bool {
  Tag.all.all(tag => {
    count = rules.count(rule => rule.tag == tag)
    match tag {
      :owner | :owning_group | :other => count == 1
      :mask => count <= 1
      :named_user | :named_group => count == 0 or rules.any(rule => rule.tag is :mask)
    }
  })
}
