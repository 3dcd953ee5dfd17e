// The child whom Today last showed in this tab, so that it doesn't go back to a sibling.
import storage

// Children's ids, by their family's.
live by_family = storage.slot("last children", Map<Text, Text>(), area: :session)

pub fn of(family_id: Str) -> Text? { @by_family.value.get(family_id) }

pub fn remember(family_id: Str, child_id: Str) {
  @by_family.change(it => it[family_id] = child_id)
}

pub fn today_address(family_id: Str) -> Href {
  child_id = of(family_id) else return "/books/{family_id}"
  "/books/{family_id}?child={child_id}"
}
