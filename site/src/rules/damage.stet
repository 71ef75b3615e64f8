// What can be rescued from a damaged save.
import json
import ./cocoon { Skein }

// Each skein that can be read by itself, in order. There are none unless the text is JSON.
pub fn readable_skeins(text: Str) -> List<Skein> {
  options = json.Options { allow_duplicates: true, keep_deeper_raw: true }
  save = json.parse_with(text, options) catch _ { return [] }
  skeins_under(save.root())
}

// This looks everywhere, since the damage may be to a name on the way to the shelf.
fn skeins_under(node: json.Node) -> List<Skein> {
  match node.value() {
    :list(items) => items.list().flat_map(item => skeins_under(item))
    :object(members) => {
      skein = node.decode<Skein>() catch _ {
        return members.list().flat_map(member => skeins_under(member.value))
      }

      [skein]
    }
    else => []
  }
}
