// The places on an Arctic tern's yearly flight, from north to south.
import json { Json }

pub table Place | title: Str      | latitude: Str {
  greenland     | "Greenland"     | "74°N"
  iceland       | "Iceland"       | "65°N"
  farne         | "Farne Islands" | "56°N"
  azores        | "Azores"        | "38°N"
  cape_verde    | "Cape Verde"    | "16°N"
  namibia       | "Namibia"       | "23°S"
  good_hope     | "Good Hope"     | "34°S"
  weddell       | "Weddell Sea"   | "73°S"
}

Place is Json
