// When the stock service is asked, and what the desk keeps of its answers.
part of desk

// Returns the stock checks to make now, for the most pressing cards.
pub fn Desk.start_checks(edit self, now: MonotonicTime) -> List<Check> {
  // Each is stamped with this time, and is for a product in the show file.
  claim every check in result { check.asked_at == now and @has_product(check.product) }
  claim @has_stock_service or result.is_empty()
  claim every id: Text { @stock.has_same_count(old @stock, id) }
  claim identical(self, Desk { ..old self, stock: @stock })

  if not @has_stock_service { return [] }
  products: List<Text> = @in_reply_order(now, subject => subject.is_on_stock())
    .filter_map(card => if @source_of(card.subject) is some(:stock(id)) { copy id } else { none })
  products.filter_map(id => @stock.start_check(id, now))
}

pub fn Desk.record_check(edit self, checked: Checked, now: MonotonicTime) {
  claim @stock.goes_by(checked, @show.seconds.stock_life)
  claim every id: Text {
    id == checked.check.product or @stock.has_same_count(old @stock, id)
  }

  claim identical(self, Desk { ..old self, stock: @stock })

  @stock.record(checked, now)
}
