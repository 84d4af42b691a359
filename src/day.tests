import system { FakeDisk }
import ./roster { Role, id_text }

// Saves this on a fake disk, and reads it back as the program does.
pub fn parse(file: [u8]) -> Plan {
  var disk = FakeDisk.new()
  disk.files["day.txt"] = file
  with Fs, Disk = take disk { read("day.txt") }
}

pub fn day_of(lines: [Text]) -> Plan { parse(lines.join("\n")) }

// A day's roster, with identifiers that rise in the order of these names.
pub fn roster_of(names: [Str]) -> Text {
  List.filled_by(names.size, at => "radio {names[at]} {id_text(u64(at + 1))}\n").join("")
}

const pair = "radio Ash 0000-0000-0000-000B\nradio Elm 0000-0000-0000-000A\n"

test "seats go by identifier, in either case, and steps stay in the file's order" {
  day = parse("""
    radio Truck F0ab-1234-5678-9DEF
    radio Maple 7c01-0000-0000-0002
    radio Oak 7D00-0000-0000-0003
    0 Truck on
    5 Maple on
    5 Maple asks
    5 Oak moves quarry
    1000000 Maple off
    """)
  expect day.members == [
    Member { id: 0x7c01_0000_0000_0002, name: "Maple", role: :team },
    Member { id: 0x7d00_0000_0000_0003, name: "Oak", role: :absent },
    Member { id: 0xf0ab_1234_5678_9def, name: "Truck", role: :standby },
  ]
  expect day.steps == [
    Step { tick: 0, seat: 2, action: :on },
    Step { tick: 5, seat: 0, action: :on },
    Step { tick: 5, seat: 0, action: :asks(none) },
    Step { tick: 5, seat: 1, action: :moves("quarry") },
    Step { tick: 1_000_000, seat: 0, action: :off },
  ]
}

test "any identifier reads back as it's printed" (id: u64) {
  expect parse_id(id_text(id)) == id and parse_id(id_text(id).lower_ascii()) == id
}

expect parse_id("ffff-FFFF-ffff-FFFF") == u64.max_value()

test "blank lines, white space and comments are ignored" {
  plain = parse(pair + "7 Ash moves hill")
  padded = parse(concat([pair, " \t\r\n# 1 Ash on\n\t007  Ash\tmoves hill#top # ", [0xff], "\r\n"]))
  expect padded.members == plain.members and padded.steps == plain.steps
}

test "a name can be any word of up to 20 characters, and case matters" {
  name = each("ash", "radio", "on", "7", "-", "Abcdefghij-123456789")
  day = parse(pair + "radio {name} 0000-0000-0000-0000\n0 {name} moves {name}")
  expect day.steps == [Step { tick: 0, seat: 0, action: :moves(name) }]
}

test "a team that switches on again is still a team" {
  expect parse(pair + "0 Elm on\n0 Elm asks\n1 Elm off\n2 Elm on").members[0].role == Role.team
}

test "a team can name any number from 1 to 999, with any count of leading zeros" {
  zeros = each("", "0", "0".repeat(30))
  for number in 1..=999 {
    day = parse(pair + "0 Elm on\n0 Elm asks {zeros}{number}# as yesterday")
    expect day.steps[1].action == Action.asks(number) and day.members[0].role == Role.team
  }
}

test "anything else after asks is wrong" {
  rest = each("0", "000", "1000", "9".repeat(30), "+2", "-2", "2.0", "2,", "1_0", "0x2", "٢", "2 3")
  expect parse(pair + "0 Elm on\n0 Elm asks {rest}") fails WrongLine {
    number: 4,
    mistake: :bad_number,
  }
}

test "a comment changes nothing, unless it starts with a digit after an asks with no number" {
  roster = "radio Elm 0000-0000-0000-000A\nradio asks 0000-0000-0000-000B\n"
  (events, could_be_number) = each(
    ("0 Elm on\n0 Elm asks", true),
    ("0 asks on\n0 asks asks", true),
    ("0 Elm on\n0 Elm asks 2", false),
    ("0 Elm on\n0 Elm asks\n", false),
    ("0 asks on", false),
    ("0 Elm on\n0 Elm off", false),
    ("0 Elm moves asks", false),
    ("radio Fir 0000-0000-0000-000C", false),
  )
  space = each("", " ", " \t ")
  rest = each("", "2", "nd", " #3")
  plain = parse(roster + events)
  for code in 0..256 {
    first = u8(code)
    if first is '\n' | '\r' { continue }

    file = concat([roster, events, space, "#", [first], rest])
    if could_be_number and "0123456789".bytes.has(first) {
      expect parse(file) fails WrongLine { number: 4, .. }
    } else {
      expect parse(file) == plain
    }
  }
}

test "the last of these lines is the first wrong one" {
  (lines, mistake) = each(
    ("radio", Mistake.bad_radio),
    ("radio Fir", :bad_radio),
    ("radio Fir 0000-0000-0000-0001 spare", :bad_radio),
    ("radio Fir_1 0000-0000-0000-0001", :bad_name),
    ("radio Fír 0000-0000-0000-0001", :bad_name),
    ("radio Abcdefghij-1234567890 0000-0000-0000-0001", :bad_name),
    ("radio Fir 0000000000000001", :bad_id),
    ("radio Fir 0000-0000-0001", :bad_id),
    ("radio Fir 0000-0000-0000-0001-", :bad_id),
    ("radio Fir 000-00000-0000-0001", :bad_id),
    ("radio Fir 0000-0000-0000-000G", :bad_id),
    ("radio Fir +000-0000-0000-0001", :bad_id),
    ("radio Ash 0000-0000-0000-0001", :repeated_name),
    ("radio Fir 0000-0000-0000-000a", :repeated_id),
    ("0 Ash on\nradio Fir 0000-0000-0000-0001", :late_radio),
    ("Radio Fir 0000-0000-0000-0001", :bad_start),
    ("1000001 Ash on", :bad_start),
    ("99999999999999999999 Ash on", :bad_start),
    ("-0 Ash on", :bad_start),
    ("+1 Ash on", :bad_start),
    ("1,000 Ash on", :bad_start),
    ("0", :bad_event),
    ("0 Ash", :bad_event),
    ("0 Ash On", :bad_event),
    ("0 Ash on now", :bad_event),
    ("0 Ash moves # hill", :bad_event),
    ("0 Ash moves up hill", :bad_event),
    ("0 Ash moves hill.", :bad_place),
    ("0 Ash moves Abcdefghij-1234567890", :bad_place),
    ("0 Ash! on", :bad_name),
    ("0 ash on", :unknown_name),
    ("5 Ash on\n\n# Elm is late.\n4 Elm on", :earlier_tick),
    ("0 Ash on\n1 Ash on", :already_on),
    ("0 Elm on\n0 Ash off", :already_off),
    ("0 Ash on\n0 Ash off\n0 Ash off", :already_off),
    ("0 Ash asks", :asks_while_off),
    ("0 Ash asks 1", :asks_while_off),
    ("0 Ash on\n0 Ash asks\n0 Ash asks", :asks_again),
    ("0 Ash on\n0 Ash asks\n0 Ash asks 1", :asks_again),
    ("0 Ash on\n0 Ash asks 1\n0 Ash asks", :asks_again),
    ("0 Ash on\n0 Ash asks\n1 Ash off\n2 Ash on\n3 Ash asks", :asks_again),
  )
  number = 2 + lines.lines().size
  expect parse("{pair}{lines}\nnonsense") fails WrongLine { number, mistake }
}

test "the 500th radio is read, and the 501st is wrong" {
  var day = Day {}
  for n in 0..500 { day.add_line("radio R{n} {id_text(u64(1000 - n))}") }
  expect day.members.size == 500
  expect day.add_line("radio Last 0000-0000-0000-0000") fails WrongLine {
    number: 501,
    mistake: :too_many_radios,
  }
}

test "the 100,000th off is read, and the 100,001st is wrong, whichever radio it's for" {
  file = pair + "0 Ash on\n0 Ash off\n".repeat(100_000) + "0 Elm on\n0 Elm off"
  expect parse(file) fails WrongLine { number: 200_004, mistake: :too_many_offs }
}

test "the mistakes about a limit give its figure" {
  expect Mistake.too_many_radios.message == "the roster has more than 500 radios"
  expect Mistake.too_many_offs.message == "radios switch off more than 100,000 times"
}
