// The question that comes before a shopper buys, promises or stands by.
import time { Date }
import widgets/dialog
import ../../share/sale_heading { SaleHeading }

// If they accept, this returns the moving day that they were asked under, which is the one to send.
// The page may have heard of another by then, and the server refuses them if it has changed.
pub fn confirm(sale: SaleHeading, question: Str, detail: Str, accept: Str) -> Date? {
  moving_day = sale.moving_day
  if await dialog.confirm(question, detail: detail, accept: accept) { moving_day } else { none }
}
