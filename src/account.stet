// One device's copy of one shop's month.
import time
import ./chain { Chain, has_answered }
import ./documents { Document, DocumentId, Note, Offset, Refusal, Serial, Slip }
import ./money { Paise }
import ./scheme { Petty, Scheme }

pub type Account {
  pub readonly documents: Map<DocumentId, Document> = Map(),
  pub readonly chain: Chain,
  pub readonly fallen: List<Note> = [],  // The notes that don't stand, and aren't offset yet.
}
  claim every id, document in @documents { document.id() == id }
  claim @documents.values().sum(document => document.purchases()) == @chain.purchases
  claim @documents.values().sum(document => document.credit())
    == @chain.notes.sum(note => note.amount) + @fallen.sum(note => note.amount)
  claim every note in @chain.notes { @documents.get(:note(note.serial)) == :note(note) }
  claim every _, document in @documents {
    if document is :note(note) and not @documents.has(:offset(note.serial)) {
      @chain.notes.has(note) or @fallen.has(note)
    }
  }
  // Only a note that has fallen is offset, and only once.
  claim every note in @chain.notes { not @documents.has(:offset(note.serial)) }
  claim every at, note in @fallen {
    @documents.get(:note(note.serial)) == :note(note)
      and not @documents.has(:offset(note.serial))
      and not @chain.notes.has(note)
      and every earlier in 0..at { @fallen[earlier].serial != note.serial }
  }
  claim every _, document in @documents {
    if document is :offset(offset) {
      @documents.get(:note(offset.note)) is some(:note(note)) and offset.amount == -note.amount
    }
  }
  // A note is held only with the one that it follows, and none is left out of the chain unbeaten.
  claim every _, document in @documents {
    if document is :note(note) and note.follows is some(earlier) { @documents.has(:note(earlier)) }
  }
  claim every _, document in @documents {
    if document is :note(note) { has_answered(@chain.notes, note) }
  }
  // Each slip is counted once, by a standing note or among those that are still to be covered.
  claim every slip: Slip {
    @chain.times_held(slip) == if @documents.get(:slip(slip.serial)) == :slip(slip) { 1 } else { 0 }
  }
  claim every method { @chain.scheme == old @chain.scheme }

pub fn Account.new(scheme: Scheme) -> Account { Account { chain: Chain.new(scheme) } }

// Orders less returns.
pub fn Account.purchases(self) -> Paise {
  claim result == @documents.values().sum(document => document.purchases())

  @chain.purchases
}

// The total of every note and offset ever issued.
pub fn Account.net_credit(self) -> Paise {
  claim result == @documents.values().sum(document => document.credit())

  @chain.credit() + @fallen.sum(note => note.amount)
}

// What the notes and offsets are short of the rebate due. It's below zero if they give too much.
pub spec fn Account.difference(self) -> Int {
  @chain.scheme.rebate(@chain.purchases) - @documents.values().sum(document => document.credit())
}

// Whether a settled account still has a petty note to issue.
pub fn Account.is_holding_back(self) -> Bool {
  claim result == (@difference() != 0)

  @net_credit() != @chain.scheme.rebate(@purchases())
}

// Every overlap is offset, and the net credit is the rebate due, apart from a petty difference.
pub spec fn Account.is_settled(self) -> Bool {
  @fallen.is_empty() and @difference().abs() < @chain.scheme.min_note
}

pub spec fn Account.holds(self, document: Document) -> Bool {
  @documents.get(document.id()) == document
}

pub spec fn Account.holds_note(self, note: Note) -> Bool { @holds(:note(note)) }

pub spec fn is_petty(document: Document, scheme: Scheme) -> Bool {
  document is :note(note) and note.amount.abs() < scheme.min_note
}

// The note ends the chain, and overlaps no other note, whether that stands or has fallen.
pub spec fn Account.is_fresh(self, note: Note) -> Bool {
  @chain.notes.last() == note and every other: Note {
    if @holds_note(other) and other.follows == note.follows { other == note }
  }
}

pub spec fn Account.keeps_all_of(self, earlier: Account) -> Bool {
  every id, document in earlier.documents { @documents.get(id) == document }
}

// The list has each document that the account has gained since `earlier`, once, and no others.
pub spec fn Account.gained(self, documents: [Document], earlier: Account) -> Bool {
  every document: Document {
    documents.count_of(document)
      == if @holds(document) and not earlier.holds(document) { 1 } else { 0 }
  }
}

// Takes in a document, and returns whether it's new. Those that it rests on have to come first.
pub fn Account.add(edit self, document: Document) -> Bool {
  claim @keeps_all_of(old self)
  claim if succeeds { @documents.get(document.id()) == document }
  claim if fails or not result { identical(self, old self) }
  claim if succeeds { result == not (old @documents).has(document.id()) }
  claim every other: DocumentId {
    other == document.id() or @documents.get(other) == (old @documents).get(other)
  }

  // A slip rests on nothing, so only its number can get it refused.
  claim if document is :slip(_) and not (old @documents).has(document.id()) { succeeds }

  // A repeat is accepted, and changes nothing.
  claim if (old @documents).get(document.id()) == document { succeeds and not result }

  if @documents.get(document.id()) is some(known) {
    if known != document { fail Refusal.reused_serial }
    return false
  }

  match document {
    :slip(slip) => @chain.add_slip(slip)
    :note(note) => {
      if note.follows is some(earlier) and not @documents.has(:note(earlier)) {
        fail Refusal.unknown_evidence
      }

      @fallen.append(@chain.offer(note))
    }
    :offset(offset) => {
      at = @fallen.find_where(note => note.serial == offset.note) else fail Refusal.unknown_evidence
      if offset != offset_of(@fallen[at]) { fail Refusal.wrong_amount }
      _ = @fallen.remove(at)
    }
  }

  @documents[document.id()] = document
  true
}

// Offsets every fallen note, corrects the credit if it's then wrong by enough, and returns what it
// issued. `serial` is for the correction, and has to be unused.
pub fn Account.settle(
  edit self,
  serial: Serial,
  today: time.Date,
  petty: Petty = :hold_back,
) -> List<Document> {
  require not @documents.has(:note(serial))
  claim @is_settled()
  claim match petty {
    :hold_back => every document in result { not is_petty(document, @chain.scheme) }
    :issue => @difference() == 0
  }

  claim @keeps_all_of(old self)
  claim @chain.purchases == old @chain.purchases
  claim @gained(result, old self)

  // It never makes up a slip, and never issues a note that overlaps one that it knows of.
  claim every document in result {
    document is :offset(_)
      or (document is :note(note) and note.serial == serial and @is_fresh(note))
  }

  // There's nothing more to issue until another document comes, apart from a note that's held back.
  claim if (old self).is_settled() and (petty is :hold_back or (old self).difference() == 0) {
    result.is_empty() and identical(self, old self)
  }

  var issued = @offset_fallen()
  if @correct(serial, today, petty) is some(note) { issued.push(:note(note)) }
  issued
}

fn Account.offset_fallen(edit self) -> List<Document> {
  claim @fallen.is_empty() and identical(@chain, old @chain)
  claim @keeps_all_of(old self) and @gained(result, old self)
  claim every document in result { document is :offset(_) }
  claim every serial: Serial {
    @documents.has(:note(serial)) == (old @documents).has(:note(serial))
  }

  claim if (old @fallen).is_empty() { result.is_empty() and identical(self, old self) }

  var issued = List<Document>()
  while @offset_next() is some(offset) {
    invariant identical(@chain, old @chain)
    invariant @keeps_all_of(old self) and @gained(issued, old self)
    invariant every document in issued { document is :offset(_) }
    invariant every serial: Serial {
      @documents.has(:note(serial)) == (old @documents).has(:note(serial))
    }

    issued.push(offset)
  }

  issued
}

fn Account.correct(edit self, serial: Serial, today: time.Date, petty: Petty) -> Note? {
  proved require @fallen.is_empty() and not @documents.has(:note(serial))
  claim @is_settled() and @chain.purchases == old @chain.purchases
  claim @keeps_all_of(old self)
  claim (result is none) == ((old self).difference().abs() < @chain.scheme.least_note(petty))
  claim if result is some(note) {
    note.serial == serial and @gained([:note(note)], old self) and @difference() == 0
  } else {
    identical(self, old self)
  }

  claim if result is some(note) { @is_fresh(note) and note.amount == (old self).difference() }

  note = try @chain.correct(serial, today, petty)
  prove every _, document in @documents {
    if document is :note(other) {
      other.follows != serial
        and other.follows != note.follows
        and has_answered(@chain.notes, other)
    }
  }

  @documents[:note(serial)] = :note(note)
  note
}

fn Account.offset_next(edit self) -> Document? {
  note = try @fallen.pop()
  offset = Document.offset(offset_of(note))
  if @documents.has(offset.id()) { panic("a note falls only once") }
  @documents[offset.id()] = offset
  offset
}

fn offset_of(note: Note) -> Offset { Offset { note: note.serial, amount: -note.amount } }
