import sim

fn sample() -> List<u8> {
  seal((edit writer) => {
    writer.put_int(-300)
    writer.put_text("é")
  })
}

test "numbers and texts read back as they were written" (numbers: List<Int>, text: Text) {
  bytes = seal((edit writer) => {
    writer.put_text(text)
    for number in numbers { writer.put_int(number) }
  })

  var reader = open(bytes)
  expect reader.text(max_bytes: text.size) == text
  for number in numbers { expect reader.int() == number }
  expect reader.rest.is_empty()
  expect reader.int() fails :damaged
}

test "a number or a text that's beyond its limit is refused" {
  bytes = sample()
  var reader = open(bytes)
  match each(0..3) {
    0 => expect reader.int_within(-299, 0) fails :damaged
    1 => expect reader.int_within(-400, -301) fails :damaged
    else => {
      expect reader.int_within(-300, -300) == -300
      expect reader.text(max_bytes: 1) fails :damaged
    }
  }
}

test "a text that's cut short, or isn't UTF-8, is refused" {
  body: List<u8> = each([4, 'a'], [2, 0xff])
  var reader = Reader { rest: body }
  expect reader.text(max_bytes: 10) fails :damaged
}

test "an envelope says why it can't be opened" {
  expect open(each("", "busy", "these are some other bytes entirely")) fails :not_a_tracker

  var bytes = sample()
  expect open(bytes[..each(signature.size..bytes.size)]) fails :damaged
  expect open(bytes + [0]) fails :damaged

  bytes[signature.size] = 2
  expect open(bytes) fails :unknown_version(2)
  expect "{BadBytes.unknown_version(2)}" == "the tracker was saved as version 2, and this reads 1"
}

test "sealing asks the heap for just its bytes" {
  var size = 0
  asked = sim.bytes_allocated(() => {
    size = seal((edit writer) => {
      for number in -5000..5000 { writer.put_int(number * number * number) }
    }).size
  })

  expect asked <= size + 16
}
