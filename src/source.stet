// Where a run's trade comes from, which also decides what its shops, slips and notes are called.
import ./books { ShopId }
import ./diary { Diary }
import ./documents { Serial }
import ./trade { Count }

pub type Source = made_up(shops: Count) | diary(Diary, Contact)

// How a diary's devices hear from each other when they aren't closing. With meetings they close
// after each month, and on the network only at the end.
pub type Contact = meetings | network

pub fn Source.shop_name(self, shop: ShopId) -> Text {
  match self {
    :made_up(_) => "Shop {shop + 1}"
    :diary(diary, _) => diary.shops.key_at(shop)
  }
}

pub fn Source.slip_name(self, slip: Serial) -> Text {
  match self {
    :made_up(_) => "D{slip.device + 1}-S{slip.number}"
    :diary(diary, _) => diary.entries[slip.number].details.number
  }
}

pub fn Source.note_name(self, note: Serial) -> Text {
  match self {
    :made_up(_) => "D{note.device + 1}-N{note.number}"
    :diary(diary, _) => "{diary.people.key_at(note.device)}-N{note.number}"
  }
}

// The name of the order that a return is against. Made-up returns don't name theirs.
pub fn Source.order_name(self, returned: Serial) -> Text? {
  match self {
    :made_up(_) => none
    :diary(diary, _) => diary.entries[returned.number].details.subject
  }
}

// A day's slips are listed by this. It goes by device, unless a diary gives their order.
pub fn Source.slip_rank(self, slip: Serial) -> (Int, Int) {
  match self {
    :made_up(_) => (slip.device, slip.number)
    :diary(_, _) => (0, slip.number)
  }
}
