// The state of the interface.
import ./customs_list { Items, Packing }

pub data App { items: Items, packing: Packing, selected_item: Size = 0 }
