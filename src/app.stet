// The state of the interface.
import ./tour { Tour }

// The state is copied at every key, so the tour is shared.
pub data App { folder: Path, tour: Frozen<Tour>, selected_item: Size = 0 }

pub fn App.new(folder: Path, tour: Tour) -> App { App { folder, tour: Frozen.of(tour) } }
