// What has happened to each radio, for the report. Nothing in a run depends on it.
import ./board { CallNumber, Seat, Suggestion }
import ./device { Tick }
import ./radio { Radio }

pub type Event =
  | asked_for(CallNumber)
  | suggested(Suggestion)
  | clashed(number: CallNumber, rivals: List<Seat>, rank: Int)
  | settled(CallNumber)
  | restarted(downtime: Int, kept: Suggestion)
  | switched_on
  | switched_off
  | moved(place: Text)

pub data Entry { tick: Tick, event: Event }

pub type History { pub readonly entries: List<Entry> = [] }

pub fn History.new() -> History { History {} }

pub fn History.record(edit self, now: Tick, take event: Event) {
  @entries.push(Entry { tick: now, event })
}

// Records what a team's radio has just done, by comparing its suggestion with the one that it had.
pub fn History.record_progress(edit self, now: Tick, radio: Radio, earlier: Suggestion?) {
  own = radio.suggestion() else return
  if own == earlier { return }

  if earlier?.attempt != own.attempt {
    if earlier is some(clashing) {
      rivals = radio.board.rivals(radio.seat, clashing.number)
      @record(now, :clashed(clashing.number, rivals, radio.board.rank(radio.seat)))
    }

    @record(now, :suggested(own))
  }

  if own.is_settled { @record(now, :settled(own.number)) }
}

pub fn History.settled_tick(self) -> Tick? {
  @entries.filter(entry => entry.event is :settled(_)).map(entry => entry.tick).max()
}

// The tick on which the last team to settle did so. This is none if no team has settled.
pub fn last_settled_tick(histories: [History]) -> Tick? {
  claim every history in histories {
    every entry in history.entries {
      if entry.event is :settled(_) { result is some(tick) and entry.tick <= tick }
    }
  }

  claim if result is some(tick) {
    any history in histories {
      any entry in history.entries { entry.event is :settled(_) and entry.tick == tick }
    }
  }

  histories.filter_map(history => history.settled_tick()).max()
}
