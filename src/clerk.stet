// What a clerk can ask for that needs only the journal.
import ./journal { Journal }
import ./orders { Code }
import ./progress { Entry, Step }

pub type Request = hand_over | retry | write_off | reopen

// `wanted` is what was asked for, as in "handed over".
pub data Refusal { id: Code, wanted: Text, cause: Cause }

pub type Cause = wrong_state(state: Text) | once_closed(Remedy)

// How to send what's still owed of an order that can't be retried.
pub table Remedy  | advice: Str {
  key_by_hand     | "key it by hand and settle it"
  reopen_first    | "reopen it, key it by hand and settle it"
  hand_over_first | "hand it over, key it by hand and settle it"
}

Refusal is Shown {
  fn text(self) -> Text {
    reason = match @cause {
      :wrong_state(state) => "it's {state}"
      :once_closed(remedy) =>
        "it was once settled or written off. If goods are still owed, {remedy.advice}"
    }

    "order {@id} can't be {@wanted}, since {reason}"
  }
}

fn remedy_for(entry: Entry) -> Remedy {
  if entry.closing is not none { return :reopen_first }

  // It's only pending if an older build retried it, and the next `key` would then send it too.
  if entry.has_ended() { :key_by_hand } else { :hand_over_first }
}

fn once_closed(entry: Entry) -> Refusal {
  Refusal { id: entry.order.id, wanted: "retried", cause: :once_closed(remedy_for(entry)) }
}

// Says in a refusal what `report.explanation` says in a row's note.
fn state_of(entry: Entry) -> Text {
  if entry.closing is some(closing) { return closing.description() }
  match entry.stage {
    :waiting | :begun | :opened => "pending ({entry.stage.description()})"
    :left(_) => "left for a clerk ({entry.stage.description()})"
    :finished => entry.stage.description()
  }
}

pub fn wrong_state(entry: Entry, wanted: Str) -> Refusal {
  Refusal { id: entry.order.id, wanted, cause: :wrong_state(state_of(entry)) }
}

// Returns none if the order is already as the request would leave it.
fn step_for(entry: Entry, request: Request) -> Step? {
  match request {
    :hand_over => {
      if entry.stage is :left(:handed_over) and entry.closing is none { return none }
      if entry.has_ended() { fail wrong_state(entry, "handed over") }
      :leave(:handed_over)
    }
    :retry => {
      if entry.was_closed { fail once_closed(entry) }
      if entry.stage is :waiting { return none }
      if not entry.awaits_customer() { fail wrong_state(entry, "retried") }
      :retry
    }
    :write_off => {
      if entry.closing is some(:written_off) { return none }
      if not entry.needs_clerk() { fail wrong_state(entry, "written off") }
      :close(:written_off)
    }
    :reopen => {
      if entry.needs_clerk() { return none }
      if entry.closing is none { fail wrong_state(entry, "reopened") }
      :reopen
    }
  }
}

pub fn carry_out(edit journal: Journal, edit entry: Entry, request: Request) {
  // A change is one record, so it can't be half made, and a refusal makes none.
  claim Journal.record.calls.size <= 1
  claim if fails Refusal { Journal.record never called }
  claim before Journal.record(_, _, step) {
    if request is :reopen {
      step is :reopen
    } else {
      step is :leave(:handed_over) | :retry | :close(:written_off)
    }
  }

  // Success means that the order is as it was asked to be, and that any change was journaled.
  claim if succeeds { entry == old entry or Journal.record returned _ }
  claim if succeeds {
    match request {
      :hand_over => entry.stage is :left(:handed_over) and entry.closing is none
      :retry => entry.stage is :waiting
      :write_off => entry.closing is some(:written_off)
      :reopen => entry.closing is none and entry.needs_clerk()
    }
  }

  // An order that was ever closed is never retried.
  claim (fails Refusal { cause: :once_closed(_), .. })
    == (request is :retry and (old entry).was_closed)

  // Reopening is refused just for an order that has no clerk rows, open or closed, and only
  // changes one that's closed.
  claim if request is :reopen {
    had_closing = (old entry).closing is not none
    (fails Refusal { cause: :wrong_state(_), .. }) == not (had_closing or (old entry).needs_clerk())
      and (had_closing or (entry == old entry and Journal.record never called))
  }

  if step_for(entry, request) is some(step) { journal.record(edit entry, step) }
}
