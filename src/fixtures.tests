import ./catalog
import ./dashboard { Dashboard }

pub const example_items: [u8] = embed "../example/items.json"

// The example's items, with none of them set.
pub fn new_dashboard() -> Dashboard { unset_dashboard(catalog.parse(example_items)) }

pub fn unset_dashboard(items: [catalog.Item]) -> Dashboard {
  Dashboard.new(items, List.filled(items.size, ""), List.filled(items.size, false))
}
