import ./shapes { happy_birthday, line, migration_with, through }

fn greeting() -> Migration {
  Migration.of([
    Stop { place: :azores, strokes: [line(10, -20, 15, -20)] },
    Stop { place: :iceland, strokes: [through([(1, 2)])] },
  ]) else panic("the places differ")
}

fn link_of(numbers: [Int]) -> Text {
  var bytes = List<u8>()
  for number in numbers { leb128.put_signed(edit bytes, number) }
  codec.base64_url(bytes)
}

// Links that have been sent have to go on working, so the format and the places' order are fixed.
test "the format is as it was" {
  expect encode(greeting()) == "v2b2a673fa" + link_of([1, 2, 3, 1, 2, 10, -20, 5, 0, 1, 1, 1, 1, 2])
  expect decode("v2b2a673faAQIDAQIKbAUAAQEBAQI") == greeting()
  expect decode("AQIDAQIKbAUAAQEBAQI") == greeting()
  expect Place.all
    == [:greenland, :iceland, :farne, :azores, :cape_verde, :namibia, :good_hope, :weddell]
}

test "any migration reads back the same" (stops: List<Stop>) {
  migration = Migration.of(stops) else return
  expect decode(encode(migration)) == migration
}

test "any link from before there were seals reads back the same" (stops: List<Stop>) {
  migration = Migration.of(stops) else return
  expect decode(payload_of(migration)) == migration
}

test "the longest steps read back the same" {
  migration = migration_with([through([(-25_000, 25_000), (25_000, -25_000), (-25_000, 25_000)])])
  expect decode(encode(migration)) == migration
}

test "a link that's cut short is refused" {
  whole = each(encode(greeting()), payload_of(greeting()))
  for size in 0..whole.size { expect decode(whole.first_bytes(size)) is none }
}

const link_characters = "ABCDEFGHIJKLMNOPQRSTUVWXYZabcdefghijklmnopqrstuvwxyz0123456789-_"

test "a link with any one character changed is refused, or opens as the same greeting" {
  set_time_limit(120s)
  sent = migration_with(each([line(-200, 0, 200, 0)].list(), happy_birthday()))
  whole = encode(sent)
  for at in 0..whole.size {
    for wrong in link_characters.chars {
      opened = decode("{whole[..at]}{wrong}{whole[at + 1..]}")
      expect opened is none or opened == sent
    }
  }
}

test "a link that breaks a rule is refused" {
  expect decode(link_of([1, 1, 0, 1, 1, 25_000, 0])) is not none
  expect decode(link_of([1, 1, 0, 1, 1, 25_001, 0])) is none
  expect decode(link_of([2, 1, 0, 1, 1, 0, 0])) is none
  expect decode(sealed(link_of([2, 1, 0, 1, 1, 0, 0]))) is none
  expect decode(link_of([1, 1, 8, 1, 1, 0, 0])) is none
  expect decode(link_of([1, 1, 0, 1, 0])) is none
  expect decode(link_of([1, 2, 0, 0, 0, 0])) is none
  expect decode(link_of([1, 1, 0, 1, 1, 0, 0, 0])) is none
}

test "no link panics" (numbers: List<Int>, text: Text) {
  _ = decode(link_of([1, 1, 0] + numbers))
  _ = decode(text)
}
