// What the page is told of a sale, whoever is looking.
import time { Date }
import ./closing
import ./collecting { CollectDays }
import ./money { Currency }

// `today` is the date where the sale is.
pub data SaleHeading {
  id: Text,
  title: Text,
  seller: Text,
  neighborhood: Text,
  description: Text,
  currency: Currency,
  zone_name: Text,
  today: Date,
  moving_day: Date,
  collect_days: CollectDays?,
}

pub fn SaleHeading.is_over(self) -> Bool { closing.is_over(@moving_day, @today) }
