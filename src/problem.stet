// Why the library can't plan from what it was given.
pub type Problem =
  // The weights, with that of cash, add up to this and not to 10,000.
  | weights_add_up_to(Int)
  | no_price(Text)
  | no_rate(Text)
  // The rates price the franc at something other than 1, so they aren't in francs.
  | rates_not_in_francs
  // The books hold or trade an asset that the mandate doesn't list.
  | unlisted_asset(Text)
  // An amount or a count doesn't fit in 64 bits.
  | too_large
  // A dealing or settlement day would fall outside the years 0 to 9999.
  | date_out_of_range
  // This open purchase isn't in its asset's currency.
  | wrong_currency(Int)
  // Two open orders have this id, or the books would give it out again.
  | order_id_reused(Int)

pub Problem is Shown {
  fn text(self) -> Text {
    match self {
      :weights_add_up_to(total) => "the weights add up to {total} basis points, and not 10000"
      :no_price(asset) => "there's no price for {asset}"
      :no_rate(currency) => "there's no exchange rate for {currency}"
      :rates_not_in_francs => "the rate of CHF has to be 1"
      :unlisted_asset(asset) => "{asset} is in the books, but not in the mandate"
      :too_large => "an amount or a count doesn't fit in 64 bits"
      :date_out_of_range => "a date would fall outside the years 0 to 9999"
      :wrong_currency(id) => "order {id} isn't in its asset's currency"
      :order_id_reused(id) => "the id {id} would stand for two orders"
    }
  }
}
