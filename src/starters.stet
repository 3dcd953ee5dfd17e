// Reads the setting STARTERS: the email addresses, separated by commas, that may start a book.
import settings

// `addresses` are in lower case, as an account's is. They're none if anyone may join.
pub data Starters { addresses: List<Text>? }

pub fn from_settings() -> Starters {
  // `settings` takes an empty one for unset, which would open the server to everyone.
  if Env.get("STARTERS") is none { return Starters { addresses: none } }
  listed = settings.list("STARTERS") else []
  Starters { addresses: listed.map(it => it.lower_ascii()) }
}

pub fn Starters.includes(self, address: Str) -> Bool {
  @addresses is not some(listed) or listed.has(address)
}
