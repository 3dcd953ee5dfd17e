// The child whom Today last showed in this tab, so that it doesn't go back to a sibling.
import json { Json }
import storage

// Children's ids, by their family's.
data LastChildren { by_family: Map<Text, Text> = Map() }
LastChildren is Json

live last = storage.slot("last children", LastChildren {}, area: :session)

pub fn of(family_id: Str) -> Text? { @last.value.by_family.get(family_id) }

pub fn remember(family_id: Str, child_id: Str) {
  @last.change(it => it.by_family[family_id] = child_id)
}

pub fn today_address(family_id: Str) -> Href {
  child_id = of(family_id) else return "/books/{family_id}"
  "/books/{family_id}?child={child_id}"
}
