// Tells one release's page from another's. Stet goes on answering an old page for as long as the
// names in its calls still exist, though it ignores a new field that may change a child's answer.
import xxh

const screens = embed "../site/src/"
const shared = embed "../share/"

// This changes whenever the page's code does, so nobody has to judge whether a change matters.
pub const current: Text = fingerprint([screens, shared])

fn fingerprint(folders: [[(Str, [u8])]]) -> Text {
  var hash = xxh.Xxh64()
  for folder in folders {
    for (_, contents) in folder { hash.add(contents) }
  }

  hash.digest().hex(16)
}

// The code of the refusal that any other page gets.
pub const mismatch_code = "other_edition"
