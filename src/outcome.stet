// What a run ends with, and the closing check that it has to pass before it's printed.
import ./books { AccountId, Accounts, Books }
import ./device { Device }
import ./money { Paise }
import ./network { Traffic }
import ./visit { Visit }

pub data Mishaps {
  offline_days: Int = 0,
  crashes: Int = 0,
  crashes_in_saves: Int = 0,
  slips_entered_again: Int = 0,
}

pub data Outcome {
  devices: List<Device>,
  visits: List<Visit>,  // What was really ordered and returned.
  traffic: Traffic,
  mishaps: Mishaps,
}

pub table Discrepancy | message: LogLine {
  devices_differ      | "the devices hold different documents"
  wrong_purchases     | "the purchases aren't what the shops really bought"
  wrong_credit        | "a shop's credit isn't the rebate that's due"
}

spec fn same_documents(books: Books, other: Books) -> Bool {
  books.accounts.size == other.accounts.size and every id, account in books.accounts {
    other.accounts.get(id) is some(agreed) and account.documents == agreed.documents
  }
}

spec fn bought_in(visits: [Visit], id: AccountId) -> Int {
  visits.sum(visit => if visit.account == id { visit.slip.value() } else { 0 })
}

const no_accounts: Accounts = Map()

// The first device's accounts, which all the others hold too if there's no discrepancy.
pub fn Outcome.accounts(self) -> read Accounts {
  if @devices.is_empty() { no_accounts } else { @devices[0].books.accounts }
}

// Checks what no one device can: that they all agree, with each other and with the real trade.
pub fn Outcome.discrepancy(self) -> Discrepancy? {
  claim if result is none {
    every device in @devices { same_documents(device.books, @devices[0].books) }
  }

  // So each shop's credit follows from the trade and the scheme, whatever else happened.
  claim if result is none {
    every id, account in @accounts() {
      account.purchases() == bought_in(@visits, id)
        and account.net_credit() == @devices[0].books.scheme.rebate(account.purchases())
    }
  }

  claim if result is none {
    every visit in @visits { @accounts().has(visit.account) }
  }

  accounts = @accounts()
  for device in @devices {
    if device.books.accounts.size != accounts.size { return :devices_differ }
    for id, account in device.books.accounts {
      agreed = accounts.get(id) else return :devices_differ
      if account.documents != agreed.documents { return :devices_differ }
    }
  }

  var bought = Map<AccountId, Paise>()
  for at, visit in @visits {
    invariant every id: AccountId { (bought.get(id) else 0) == bought_in(@visits[..at], id) }

    if not accounts.has(visit.account) { return :wrong_purchases }
    bought.get_or_insert(visit.account, 0) += visit.slip.value()
  }

  for id, account in accounts {
    if bought.get(id) != account.purchases() { return :wrong_purchases }
    if account.net_credit() != account.chain.scheme.rebate(account.purchases()) {
      return :wrong_credit
    }
  }

  none
}
