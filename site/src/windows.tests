// The windows that the other tests try. Each is given as the size of its paper, in pixels.
import ./vector { Vector }

// These windows are 1280 by 800, 390 by 800 and 320 by 1400.
pub const laptop = Vector { x: 1280.0, y: 600.0 }
pub const phone = Vector { x: 390.0, y: 580.0 }
pub const tall_phone = Vector { x: 320.0, y: 1180.0 }

// The smallest window is 320 by 340, which has 120 pixels of paper between its controls.
pub type Width = Int where 320 <= it <= 7680
pub type Height = Int where 120 <= it <= 7680

pub fn size_of(width: Width, height: Height) -> Vector { Vector { x: F64(width), y: F64(height) } }
