// A canvas that's slow to paint, and so has a record of what's on it.
import browser
import ./resets

// Its parts are painted in order, and its setting is all else that decides how they look.
pub type Layer<Setting, Part> {
  pub readonly pen: CanvasRenderingContext2D,
  pub readonly parts: List<Part> = [],
  // The page's canvas that it's seen on, and whose size it takes.
  screen: HTMLCanvasElement,
  painted_for: (Setting, Int, Int)? = none,
}

// A layer that's one of the page's own canvases.
pub fn Layer.on<Setting, Part>(screen: HTMLCanvasElement) -> Layer<Setting, Part>? {
  Layer { pen: try screen.get_context("2d"), screen }
}

// A layer that's out of sight, to be copied onto one of them.
pub fn Layer.behind<Setting, Part>(screen: HTMLCanvasElement) -> Layer<Setting, Part>? {
  canvas = document.create_element("canvas")
  canvas.on_contextrestored(_ => resets.note())
  Layer { pen: try canvas.get_context("2d"), screen }
}

// Whether it was painted for this setting, at the size that its screen has now.
pub fn Layer.fits<Setting: Equal + Copy, Part>(self, setting: Setting) -> Bool {
  @painted_for == (setting, @screen.width, @screen.height)
}

// Returns the parts that the caller has to paint, to bring it up to date. It's wiped first, unless
// adding to it will do.
pub fn Layer.catch_up<Setting: Equal + Copy + Owned, Part: Equal + Copy + Owned>(
  edit self,
  setting: Setting,
  parts: [Part],
) -> List<Part> {
  if not @fits(setting) or not parts.starts_with(@parts) {
    // Setting a canvas's size wipes it.
    @pen.canvas.width = @screen.width
    @pen.canvas.height = @screen.height
    (@painted_for, @parts) = ((setting, @screen.width, @screen.height), [])
  }

  missing = parts[@parts.size..].list()
  @parts += missing
  missing
}
