// A browser wipes its canvases when its graphics are reset, as they are when a driver restarts.

// How many times a canvas has been given back blank. All that was painted earlier may have gone.
pub var count = 0

// Any canvas whose picture is kept from one frame to the next has to call this when it's restored.
pub fn note() { @count += 1 }
