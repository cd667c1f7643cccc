import ./catalog
import ./dashboard { Dashboard }

pub const example_items: [u8] = embed "../example/items.json"

// The example's items, with none of them set.
pub fn new_dashboard() -> Dashboard {
  items = catalog.parse(example_items)
  Dashboard.new(items, List.filled(items.size, ""))
}
