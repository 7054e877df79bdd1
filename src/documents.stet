// The documents that devices exchange about one shop's month. None changes once it's made.
import time
import ./money { Paise, Price }

pub type DeviceId = Size

// Each device numbers its own slips and notes, so it needs nobody's agreement to make one.
// A slip keeps its serial when it's entered again on another device.
pub data Serial { device: DeviceId, number: Size }

Serial is Ordered

pub type Kind = order | goods_returned

// An order or a return. Slips are the evidence that notes rest on.
pub data Slip { serial: Serial, date: time.Date, kind: Kind, price: Price }

// What the slip adds to the shop's purchases.
pub fn Slip.value(self) -> Paise {
  if @kind is :order { @price } else { -@price }
}

// A correction to the shop's credit: a credit note, or a reversal if `amount` is negative.
//
// Its evidence is the slips in `covers`, on top of the evidence of the note that it `follows`.
pub data Note {
  serial: Serial,
  date: time.Date,
  follows: Serial?,  // This is none for the month's first correction.
  covers: List<Slip>,
  purchases: Paise,  // The total of all its evidence.
  amount: Paise,
}

// Cancels a note that overlapped another. It names no issuer and no date, so every device that
// notices the overlap writes the very same document, and offsets can't themselves be doubled.
pub data Offset { note: Serial, amount: Paise }

pub type Document = slip(Slip) | note(Note) | offset(Offset)
pub type DocumentId = slip(Serial) | note(Serial) | offset(Serial)

pub fn Document.id(self) -> DocumentId {
  match self {
    :slip(slip) => :slip(slip.serial)
    :note(note) => :note(note.serial)
    :offset(offset) => :offset(offset.note)
  }
}

// What the document adds to the shop's purchases.
pub fn Document.purchases(self) -> Paise {
  match self {
    :slip(slip) => slip.value()
    :note(_) | :offset(_) => 0
  }
}

// What the document adds to the shop's credit.
pub fn Document.credit(self) -> Paise {
  match self {
    :slip(_) => 0
    :note(note) => note.amount
    :offset(offset) => offset.amount
  }
}

// Why a document isn't accepted. Devices that follow the rules never send such a one.
pub table Refusal  | message: LogLine {
  reused_serial    | "a different document has its number"
  unknown_evidence | "it rests on a document that hasn't arrived"
  wrong_amount     | "its amount doesn't follow from its evidence"
}
