// Short ways to read a settlement in a test.
import ./ledger { Ledger }
import ./settling { Settlement }
import ./trip { Money }

pub fn each_share(ledger: Ledger) -> List<Money> { ledger.accounts.map(account => account.share) }
pub fn each_refund(ledger: Ledger) -> List<Money> { ledger.accounts.map(account => account.refund) }
pub fn each_due(ledger: Ledger) -> List<Money> { ledger.accounts.map(account => account.due) }

// The names of the rooms, and then the vans, that were released in any round.
pub fn released_in(settlement: Settlement) -> List<Text> {
  (settlement.rooms + settlement.vans).filter(place => place.is_released).map(place => place.name)
}
