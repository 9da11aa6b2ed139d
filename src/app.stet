// What the editor is looking at. This module knows nothing about the screen or its keys.
import ./story { World }

// The world is frozen because the App is copied for each key.
pub data App { world: Frozen<World>, row: Size = 0 }

pub fn App.new(take world: World) -> App { App { world: Frozen.of(world) } }
