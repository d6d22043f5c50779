// A browser wipes its canvases when its graphics are reset, as they are when a driver restarts.
import browser

// How many times a canvas has been given back blank. All that was painted earlier may have gone.
pub var count = 0

pub fn note() { @count += 1 }

// A canvas for a picture that's kept from one frame to the next.
pub fn kept_canvas(width: Int, height: Int) -> OffscreenCanvas {
  canvas = OffscreenCanvas(width, height)
  canvas.on_contextrestored(_ => note())
  canvas
}
