// What each visitor has yet to be sent. An announcement is kept once, however many will read it,
// so that a large or stalled audience costs the player who caused it no memory.
import shared_state { Queue, Table, Visitor }

const max_outbox_size = 64 << 10  // More than a whole night's reports.
const max_announcements = 256

// One connection.
pub type VisitorId = distinct Int

// If `is_last` is set, the connection ends after the text.
pub data Outbox { text: Text = "", is_last: Bool = false }

// `seen` is how many announcements have been copied to the outbox, or came before its visitor.
data Reader { outbox: Outbox = Outbox {}, seen: Int }

pub type Mail {
  readers: Table<VisitorId, Reader> = Table(),
  arrivals: Int = 0,
  recent: Queue<Text> = Queue(),  // The latest announcements, oldest first.
  announced: Int = 0,
}

pub fn Mail.new() -> Mail { Mail {} }

pub fn Mail.visit_tables(edit self, edit visitor: Visitor) {
  @readers.visit(edit visitor)
  @recent.visit(edit visitor)
}

pub fn Mail.add_visitor(edit self) -> VisitorId {
  @arrivals += 1
  @readers.put(VisitorId(@arrivals), Reader { seen: @announced })
  VisitorId(@arrivals)
}

pub fn Mail.remove_visitor(edit self, id: VisitorId) { @readers.remove(id) }

pub fn Mail.visitors(self) -> List<VisitorId> { @readers.keys() }

pub fn Mail.announce(edit self, text: Str) {
  @recent.push_back(text)
  @announced += 1
  if @recent.size() > max_announcements { @recent.pop_front() }
}

pub fn Mail.tell(edit self, id: VisitorId, text: Str, is_last: Bool = false) {
  @catch_up(id)
  @readers.at_to_edit(id).outbox.add(text, is_last)
}

pub fn Mail.has_output(self, id: VisitorId) -> Bool {
  reader = @readers.at(id)
  reader.seen < @announced or reader.outbox.text != ""
}

pub fn Mail.take_output(edit self, id: VisitorId) -> Outbox {
  @catch_up(id)
  replace(edit @readers.at_to_edit(id).outbox, Outbox {})
}

fn Mail.catch_up(edit self, id: VisitorId) {
  edit reader = @readers.at_to_edit(id)
  missed = @announced - replace(edit reader.seen, @announced)
  if missed > @recent.size() { return reader.outbox.give_up() }
  for at in @recent.size() - missed..@recent.size() {
    reader.outbox.add(@recent.get(at) else panic("the queue is that long"))
  }
}

fn Outbox.add(edit self, text: Str, is_last: Bool = false) {
  if @is_last { return }
  if @text.size + text.size > max_outbox_size { return @give_up() }
  @text.add(text)
  @is_last = is_last
}

fn Outbox.give_up(edit self) {
  if not @is_last { @text.add("You fell too far behind.\n") }
  @is_last = true
}
