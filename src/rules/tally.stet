// How far the goods that are set aside for a sailing go toward one line of its order.
pub type Amount = Int where it >= 0

// `surplus` is what's set aside beyond the request, so it isn't one of the three that add up.
pub data Tally {
  requested: Int,
  cleared: Int,
  awaiting_inspection: Int,
  missing: Int,
  surplus: Int,
}

pub fn count(requested: Amount, cleared_stock: Amount, uncleared_stock: Amount) -> Tally {
  claim result.requested == requested
  claim result.cleared + result.awaiting_inspection + result.missing == requested
  claim result.missing >= 0 and result.surplus >= 0

  // Nobody is told to rely on goods that aren't there, or aren't cleared.
  claim 0 <= result.cleared <= cleared_stock and 0 <= result.awaiting_inspection <= uncleared_stock

  // Nobody is sent to buy or to inspect what the order doesn't need.
  claim result.missing == max(requested - cleared_stock - uncleared_stock, 0)
  claim result.cleared == requested or result.cleared == cleared_stock
  claim result.cleared + result.awaiting_inspection + result.surplus
    == cleared_stock + uncleared_stock

  cleared = min(requested, cleared_stock)
  awaiting_inspection = min(requested - cleared, uncleared_stock)
  Tally {
    requested,
    cleared,
    awaiting_inspection,
    missing: requested - cleared - awaiting_inspection,
    surplus: (cleared_stock - cleared) + (uncleared_stock - awaiting_inspection),
  }
}
