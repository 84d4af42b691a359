// Compares the simulator with a slow, plain model of a day, on days that are drawn from a seed.
import ./board { Board, CallNumber }
import ./channel { Traffic }
import ./day { day_of }
import ./drawn_days { draw_lines, is_on_at, place_at }
import ./plan { Plan }
import ./radio { Message, Radio }
import ./settings { Settings }
import ./simulator

type Patience = Int where 0 <= it <= 60

// A steady run with nothing lost or repeated. It shares only the radios' rules with the simulator.
data Model {
  radios: List<Radio>,
  due: List<Int>,
  sent: List<(Int, Message)> = [],
  traffic: Traffic = Traffic {},
  now: Int = 0,
}

fn Model.send(edit self, messages: [Message]) {
  for message in messages {
    @sent.push((@now, message))
    if message.kind is :post { @due[message.from] = @now + 12 }
  }
}

// It's the named number, unless the radio has heard that another team has it, or hasn't heard of
// enough teams for it. Then it's what the team would suggest if it had named nothing.
fn first_suggestion(take radio: Radio, named: CallNumber?) -> CallNumber? {
  heard = radio.board.slots.filter_map(slot => slot?.number)
  if named is some(number) and not heard.has(number) and number < 2 * (heard.size + 1) {
    return number
  }

  _ = radio.join()
  radio.suggestion()?.number
}

fn Model.run_tick(edit self, plan: Plan) {
  for step in plan.steps.filter(step => step.tick == @now) {
    match step.action {
      :on => @due[step.seat] = @now
      :off => @radios[step.seat] = Radio(step.seat, @radios[step.seat].board)
      :asks(named) => {
        first = first_suggestion(@radios[step.seat], named)
        @send(@radios[step.seat].join(named).send)
        expect @radios[step.seat].suggestion()?.number == first
      }
      :moves(_) => {}
      :arrives | :restarts(_) => panic("this isn't a day")
    }
  }

  for (_, message) in @sent.filter(((tick, _)) => tick + 3 == @now) {
    is_near = place_at(plan, message.from, @now) == place_at(plan, message.to, @now)
    if is_near and is_on_at(plan, message.to, @now) {
      @send(@radios[message.to].receive(message).send)
      @traffic.heard += 1
    } else {
      @traffic.missed += 1
    }
  }

  for seat in 0..@radios.size {
    if is_on_at(plan, seat, @now) and @due[seat] == @now { @send(@radios[seat].posts()) }
  }
}

fn run_model(plan: Plan, patience: Int) -> Model {
  size = plan.members.size
  radios = List.filled_by(size, seat => Radio(seat, Board.blank(size)))
  var model = Model { radios, due: List.filled(size, 0) }
  last_event = plan.steps.map(step => step.tick).max() else 0
  loop {
    model.run_tick(plan)
    is_waiting =
      model.radios.any(each => each.is_waiting() and is_on_at(plan, each.seat, model.now))
    if model.now >= last_event + if is_waiting { patience } else { 0 } { return model }
    model.now += 1
  }
}

test "a steady day ends as the model does" (seed: Int, patience: Patience) {
  plan = day_of(draw_lines(seed))
  model = run_model(plan, patience)
  simulation = simulator.run(Settings { steady: true, loss: 0, repeats: 0, patience }, plan)
  expect simulation.now == model.now and simulation.channel.traffic == model.traffic
  expect simulation.fleet.radios == model.radios
}
