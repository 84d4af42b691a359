// Reads the file for --day, which has a roster and then what each radio does and when.
import io
import system
import ./board { CallNumber, Seat }
import ./plan { Action, Plan, Step }
import ./roster { Member }
import ./settings { max_radios, max_restarts }

const last_tick = 1_000_000
const max_name_size = 20
const max_named_number = 999
const max_restarts_text = system.unquoted_line(max_restarts.with_commas())

pub table Mistake | message: LogLine {
  bad_radio       | "expected radio NAME IDENTIFIER"
  bad_event       | "expected TICK NAME, and then on, off, asks or moves PLACE"
  bad_start       | "expected the word radio, or a tick from 0 to 1,000,000"
  bad_name        | "a name has to be 1 to 20 ASCII letters, digits or hyphens"
  bad_place       | "a place has to be 1 to 20 ASCII letters, digits or hyphens"
  bad_number      | "expected nothing after asks, or one number from 1 to 999"
  hash_number     | "the number after asks goes without #"
  bad_id          | "an identifier has to be written like 00AB-1234-5678-9DEF"
  late_radio      | "the roster has to come before the events"
  repeated_name   | "this name is already on the roster"
  repeated_id     | "this identifier is already on the roster"
  too_many_radios | "the roster has more than {max_radios} radios"
  earlier_tick    | "this tick is earlier than the last event's"
  unknown_name    | "this name isn't on the roster"
  already_on      | "this radio is already on"
  already_off     | "this radio is already off"
  asks_while_off  | "a radio can't ask while it's off"
  asks_again      | "this team has already asked"
  too_many_offs   | "radios switch off more than {max_restarts_text} times"
}

pub data WrongLine { number: Int, mistake: Mistake }

// The lines that have been read so far.
type Day {
  members: List<Member> = [],  // by seat, so in order of identifier
  steps: List<Step> = [],
  seats: Map<Text, Seat> = Map(),
  switched_on: Set<Seat> = Set(),
  off_count: Int = 0,
  line_count: Int = 0,
}
  // Claims spell the limits out, so that a slip in a constant can't change them too.
  claim @members.size <= 500
  claim @steps.count(step => step.action is :off | :restarts(_)) == @off_count <= 100_000

// A line ends with LF, CR LF or CR alone. This stops at the first wrong line.
pub fn read(path: Path) -> Plan {
  var so_far = Day {}

  // The reader ends a line only at LF or CR LF, so any CR that's left is a line end of its own.
  io.reader(path).each_line(lines => {
    for line in lines.split('\r') { so_far.add_line(line) }
  })

  Plan(take so_far.members, take so_far.steps)
}

// This takes bytes, since a comment needn't be UTF-8.
fn Day.add_line(edit self, line: [u8]) {
  @line_count += 1
  (content, comment) = line.cut('#')
  words = content.words().list()
  first = words.first() else return

  (if first == "radio" { @add_radio(words) } else { @add_step(words, comment) }) catch mistake {
    fail WrongLine { number: @line_count, mistake }
  }
}

fn Day.add_radio(edit self, words: [[u8]]) {
  if not @steps.is_empty() { fail Mistake.late_radio }

  [_, name_word, id_word] = words else fail Mistake.bad_radio
  name = parse_name(name_word) else fail Mistake.bad_name
  id = parse_id(id_word) else fail Mistake.bad_id
  if @seats.has(name) { fail Mistake.repeated_name }
  if @members.any(member => member.id == id) { fail Mistake.repeated_id }
  if @members.size == max_radios { fail Mistake.too_many_radios }

  // This moves other radios to later seats, which is safe because no step refers to one yet.
  @members.insert(@members.count(member => member.id < id), Member { id, name, role: :absent })
  for seat, member in @members { @seats[member.name] = seat }
}

fn Day.add_step(edit self, words: [[u8]], comment: [u8]?) {
  event = parse_event(words, comment)
  step = @check(event)
  @apply(step)
}

// Returns the event as the day's next step, or fails with why it can't be.
fn Day.check(self, take event: Event) -> Step {
  seat = @seats.get(event.name) else fail Mistake.unknown_name
  if @steps.last() is some(previous) and event.tick < previous.tick { fail Mistake.earlier_tick }

  is_on = @switched_on.has(seat)
  match event.action {
    :on if is_on => fail Mistake.already_on
    :off if not is_on => fail Mistake.already_off
    :off if @off_count == max_restarts => fail Mistake.too_many_offs
    :asks(_) if not is_on => fail Mistake.asks_while_off
    :asks(_) if @members[seat].role is :team => fail Mistake.asks_again
    else => Step { tick: event.tick, seat, action: event.action }
  }
}

fn Day.apply(edit self, take step: Step) {
  proved require if step.action is :off { @off_count < max_restarts }

  match step.action {
    :on => {
      @switched_on.add(step.seat)
      if @members[step.seat].role is :absent { @members[step.seat].role = :standby }
    }
    :off => {
      _ = @switched_on.swap_remove(step.seat)
      @off_count += 1
    }
    :asks(_) => @members[step.seat].role = :team
    :moves(_) => {}
    :arrives | :restarts(_) => panic("a day's file has no words for these")
  }

  @steps.push(step)
}

// What an event's line says, before it's checked against the lines above it.
data Event { tick: Int, name: Str, action: Action }

// A comment is ignored, with one exception. "#2" is a usual way to write a number, so "asks #2" is
// refused, or the team would lose the number that it named without a word.
fn parse_event(words: [[u8]], comment: [u8]?) -> Event {
  tick = words[0].parse_digits_max(10, last_tick) else fail Mistake.bad_start
  action = parse_action(words)
  if action is :asks(none) and comment is some(['0'..='9', ..]) { fail Mistake.hash_number }

  Event { tick, name: parse_name(words[1]) else fail Mistake.bad_name, action }
}

fn parse_action(words: [[u8]]) -> Action {
  match words {
    [_, _, "on"] => :on
    [_, _, "off"] => :off
    [_, _, "asks"] => :asks(none)
    [_, _, "asks", number] => :asks(parse_number(number) else fail Mistake.bad_number)
    [_, _, "asks", ..] => fail Mistake.bad_number
    [_, _, "moves", place] => :moves(parse_name(place) else fail Mistake.bad_place)
    else => fail Mistake.bad_event
  }
}

// Places are written in the same way as names.
fn parse_name(word: [u8]) -> Str? {
  is_plain = word.all(byte => byte.is_letter() or byte.is_digit() or byte == '-')
  if is_plain and word.size <= max_name_size { word.utf8() } else { none }
}

fn parse_number(word: [u8]) -> CallNumber? {
  CallNumber.of(try word.parse_digits_max(10, max_named_number))
}

fn parse_id(word: [u8]) -> u64? {
  groups = word.split('-').list()
  if groups.size != 4 or groups.any(group => group.size != 4) { return none }

  var id: u64 = 0
  for group in groups { id = id * 0x10000 + u64(try group.parse_digits(16)) }
  id
}
