import ./rules { Step, Terms }

const sample = """
  # A name can be used before it's defined.
  department Sales: ann export  # and a comment can follow a rule
  group export: bob
  confidential Treasurer carl
  role treasurer:
  person ann bob carl

  forward ann 2027-01-04..2027-01-15: bob
  forward ann 2027-01-15: carl
  forward export 2027-03-01..: carl
  """

fn ordinary_on(day: Str) -> Terms {
  Terms { day: Date.parse(day) else panic("that's a date"), is_personal: false }
}

fn step(name: Name, day: Str) -> Step { parse(sample).step(name, ordinary_on(day)) }

test "each kind of name has its step" {
  expect step("bob", "2027-01-01") == :desk(none)
  expect step("sales", "2027-01-01") == :expand(["ann", "export"])
  expect step("treasurer", "2027-01-01") == :expand([])
  expect step("zed", "2027-01-01") == :unknown
}

test "a forward includes its first and last days, and all of a day's forwards apply" {
  expect step("ann", "2027-01-03") == :desk(none)
  expect step("ann", "2027-01-04") == :forward(["bob"])
  expect step("ann", "2027-01-15") == :forward(["bob", "carl"])
  expect step("ann", "2027-01-16") == :desk(none)
}

test "a group can be forwarded, and a forward can have no end" {
  expect step("export", "2027-02-28") == :expand(["bob"])
  expect step("export", "9999-12-31") == :forward(["carl"])
}

test "a name can be listed as confidential on any line, and more than once" {
  parsed = parse("{sample}\nconfidential carl ann ann")
  expect parsed.entries.keys().filter(name => parsed.entries[name].is_confidential)
    == ["treasurer", "ann", "carl"]
}

test "a long list of members or targets is kept whole" {
  names = List.filled_by(20_000, i => parse_name("p{i}"))
  listed = names.join(" ")
  wide = parse("person {listed}\ngroup all: {listed}\nforward p0 2027-01-01: {listed}")
  terms = ordinary_on("2027-01-01")
  expect wide.step("all", terms) == :expand(names) and wide.step("p0", terms) == :forward(names)
}

test "a file from Windows, and an empty one, can be read" {
  expect parse("\u{feff}person ann\r\nperson bob\r\n").entries.keys() == ["ann", "bob"]
  expect parse("").entries.is_empty()
}

fn mistake_in(line: Str) -> Mistake? {
  _ = parse("person ann\n\n{line}") catch e {
    expect e.line_number == 3
    return e.mistake
  }

  none
}

test "a mistake is reported with its line" {
  expect mistake_in(each("person", "person a: b", "team a: ann", "role a b: ann", "role a", ":"))
    == :bad_line
  expect mistake_in(each("confidential", "confidential # ann", "confidential: ann")) == :bad_line
  expect mistake_in("confidential ann bob") == :undefined("bob")
  expect mistake_in("role Ann: ann") == :defined_twice("ann")
  expect mistake_in("role boss: anne") == :undefined("anne")
  expect mistake_in("forward bob 2027-01-01: ann") == :undefined("bob")
  expect mistake_in("forward ann 2027-01-01: bob") == :undefined("bob")
  expect mistake_in("forward ann 2027-01-01:") == :no_targets
  expect mistake_in("forward ann 2027-01-02..2027-01-01: ann") == :ends_before_start
}

test "dates have to be real" {
  dates = each("2027-02-30", "..2027-01-01", "2027-01-01..soon", "..")
  expect mistake_in("forward ann {dates}: ann") == :bad_dates(dates)
}

test "a name has to be fit for a folder" {
  text = each("..", ".ann", "a/b", "-a", "zoë", "a,b", "a".repeat(256))
  expect mistake_in("person {text}") == :bad_name(NotAName { text })
  expect mistake_in("person {"a".repeat(255)} j.o_e-2") is none
}

test "a damaged file is read or refused, and never crashes the parser" (at: u16, byte: u8) {
  var damaged = copy sample.bytes
  damaged[Int(at) % sample.size] = byte
  _ = parse(damaged.utf8_lossy()) catch e {
    expect 1 <= e.line_number <= 11
    return
  }
}
