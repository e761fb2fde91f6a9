// The whole sign. Each request edits a draft of it, which is dropped if the request is refused.
import shared_state { Table, Visitor }
import ./board { Area, Board, Pixel }
import ./layout { Layout }
import ./markup { Message }
import ./name { Name }
import ./rejection { Rejection }
import ./survey { Survey }
import ./typesetting

const max_messages = 10_000

pub type Sign { survey: Frozen<Survey>, messages: Table<Name, Message> = Table() }

pub fn Sign.new(take board: Board) -> Sign { Sign { survey: Frozen.of(Survey(board)) } }

pub fn Sign.visit_tables(edit self, edit visitor: Visitor) { @messages.visit(edit visitor) }

// ## Stored messages

// A name keeps its message until it's deleted. Storing the same one again is a harmless retry.
pub fn Sign.store(edit self, name: Name, message: Message) {
  if @messages.get(name) is some(stored) {
    if stored.markup != message.markup { fail Rejection.name_taken }
    return
  }

  if @messages.size() >= max_messages { fail Rejection.memory_full }
  @messages.put(name, message)
}

pub fn Sign.message(self, name: Name) -> Message {
  @messages.get(name) else fail Rejection.no_such_message
}

pub fn Sign.delete(edit self, name: Name) {
  if not @messages.has(name) { fail Rejection.no_such_message }
  @messages.remove(name)
}

// Returns the layout that the message would have on the board as it is now.
pub fn Sign.preview(self, name: Name) -> Layout {
  message = @message(name)
  typesetting.lay_out(message, @survey.value) else fail typesetting.refusal(message, @board())
}

// ## The hardware

pub fn Sign.board(self) -> read Board { @survey.board }

pub fn Sign.set_pixels(edit self, area: Area, kind: Pixel) {
  @survey.edit_value(survey => survey.set(area, kind))
}
