// What each place looks like. Every sky is at dusk or at night, so that white birds show on it.
import ./places { Place }

pub type Light = sun | moon | aurora

// `heights` are evenly spaced across the landform, and `at` is a part of the window's width.
pub data Landform {
  at: F64,
  width: F64,
  heights: List<Int>,
  is_ice: Bool = false,
  has_lighthouse: Bool = false,
}

// The sky's four colors run from the top down to the horizon. `glow` is its light's red, green and
// blue, and `light_at` is a part of the window's width.
pub data Landscape {
  sky: List<Literal>,
  glow: Text,
  light: Light,
  light_at: F64,
  stars: Int,
  land: List<Landform>,
}

pub fn landscape_of(place: Place) -> Landscape {
  match place {
    :greenland => Landscape {
      sky: ["#111f45", "#2a4179", "#7a6596", "#f7ab86"],
      glow: "255 196 148",
      light: :sun,
      light_at: 0.72,
      stars: 40,
      land: [
        Landform {
          at: 0.08,
          width: 520.0,
          heights: [30, 58, 40, 74, 49, 62, 31, 42, 20, 24, 7, 0],
        },
        Landform { at: 0.42, width: 70.0, heights: [0, 13, 19, 11, 14, 0], is_ice: true },
        Landform {
          at: 0.89,
          width: 170.0,
          heights: [0, 24, 29, 47, 38, 19, 27, 23, 0],
          is_ice: true,
        },
      ],
    }
    :iceland => Landscape {
      sky: ["#050b20", "#0b2040", "#124457", "#3f8f88"],
      glow: "96 240 180",
      light: :aurora,
      light_at: 0.35,
      stars: 220,
      land: [
        Landform { at: 0.12, width: 300.0, heights: [0, 9, 26, 29, 27, 28, 12, 0] },
        Landform { at: 0.82, width: 460.0, heights: [0, 7, 14, 30, 68, 72, 34, 20, 26, 22, 12, 0] },
      ],
    }
    :farne => Landscape {
      sky: ["#1a2140", "#3a426e", "#75668b", "#dba79f"],
      glow: "255 228 205",
      light: :moon,
      light_at: 0.16,
      stars: 70,
      land: [
        Landform { at: 0.36, width: 190.0, heights: [0, 6, 11, 8, 12, 4, 0] },
        Landform {
          at: 0.8,
          width: 340.0,
          heights: [0, 8, 17, 19, 19, 18, 22, 21, 0],
          has_lighthouse: true,
        },
      ],
    }
    :azores => Landscape {
      sky: ["#08254a", "#0f4a7c", "#35799c", "#f0d0a0"],
      glow: "255 226 170",
      light: :sun,
      light_at: 0.27,
      stars: 15,
      land: [
        Landform { at: 0.78, width: 560.0, heights: [0, 6, 13, 24, 46, 84, 50, 29, 20, 14, 6, 0] },
      ],
    }
    :cape_verde => Landscape {
      sky: ["#24123f", "#58256a", "#ab4673", "#ffa568"],
      glow: "255 180 120",
      light: :sun,
      light_at: 0.5,
      stars: 25,
      land: [
        Landform { at: 0.13, width: 400.0, heights: [0, 14, 37, 30, 62, 55, 24, 10, 0] },
        Landform { at: 0.88, width: 240.0, heights: [0, 10, 27, 19, 24, 7, 0] },
      ],
    }
    :namibia => Landscape {
      sky: ["#22132e", "#562840", "#a34a3e", "#f9b45c"],
      glow: "255 200 110",
      light: :sun,
      light_at: 0.24,
      stars: 50,
      land: [
        Landform { at: 0.82, width: 700.0, heights: [0, 9, 24, 15, 29, 46, 30, 41, 60, 44, 52] },
      ],
    }
    :good_hope => Landscape {
      sky: ["#090f30", "#1b2763", "#45448e", "#b083b5"],
      glow: "225 220 255",
      light: :moon,
      light_at: 0.86,
      stars: 180,
      land: [
        Landform {
          at: 0.26,
          width: 620.0,
          heights: [0, 12, 34, 62, 42, 65, 66, 66, 65, 26, 18, 44, 15, 0],
        },
      ],
    }
    :weddell => Landscape {
      sky: ["#07091f", "#161846", "#27386f", "#6c9cc4"],
      glow: "214 130 255",
      light: :aurora,
      light_at: 0.62,
      stars: 240,
      land: [
        Landform {
          at: 0.15,
          width: 330.0,
          heights: [0, 36, 37, 35, 37, 36, 34, 36, 35, 36, 35, 0],
          is_ice: true,
        },
        Landform { at: 0.55, width: 60.0, heights: [0, 9, 14, 7, 0], is_ice: true },
        Landform { at: 0.85, width: 190.0, heights: [0, 22, 24, 22, 41, 44, 26, 0], is_ice: true },
      ],
    }
  }
}
