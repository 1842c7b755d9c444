// The rows that the server saves. A form shows the message that follows each `where`.
import time { Date }
import tzdata
import zone
import server/backend_uploads { SavedFile }
import ../share/closing
import ../share/collecting { CollectDays }
import ../share/money { Currency }
import ../share/schedule { Schedule }
import ../share/wording { Description, ItemDetails, Title }
import ./deals { Deal }

pub type UserName = Text
  where not it.is_blank() and it.char_count() <= 100, "Enter a name of up to 100 characters."

// Where and when buyers pick things up.
pub type Directions = Text
  where not it.is_blank() and it.char_count() <= 500, "Say where to come, in up to 500 characters."

pub data Sale {
  seller_id: Text,
  title: Title,
  neighborhood: Title,
  description: Description,
  moving_day: Date,
  zone_name: Text,
  currency: Currency,
  collect_days: CollectDays? = none,  // With none, buyers have until moving day.
}

// The date where the sale is, which is the same for every shopper wherever they are.
pub fn Sale.today(self, now: Moment) -> Date { local_date(@zone_name, now) }

pub fn Sale.is_over_on(self, day: Date) -> Bool { closing.is_over(@moving_day, day) }

// Every sale that's still on has a moving day from this date on. It's a day early, since it's still
// yesterday in some zones.
pub fn earliest_today(now: Moment) -> Date { time.date(now - 24h) }

pub fn Sale.start_of(self, day: Date) -> Moment { load_zone(@zone_name).start_of_day(day) }

// When shoppers are told of the promises that come due the day after `day`.
pub fn Sale.evening_of(self, day: Date) -> Moment { six_pm(load_zone(@zone_name), day) }

fn six_pm(rules: zone.Zone, day: Date) -> Moment {
  six = time.TimeOfDay { hour: 18, minute: 0, second: 0, ms: 0 }
  match rules.to_moment(zone.LocalTime { date: day, time: six }) {
    :unique(moment) | :ambiguous(moment, _) | :skipped(_, moment) => moment
  }
}

fn local_date(zone_name: Str, now: Moment) -> Date { load_zone(zone_name).to_local(now).date }

fn load_zone(name: Str) -> zone.Zone {
  tzdata.load(name) else panic("a sale's zone is checked when it starts")
}

// An item that a promise has won stays `listed` until a job saves it as `bought`, so ask
// `Lot.outcome` what became of one.
pub type Status = listed | bought(Deal) | taken_down

// `version` is in the photo's address, so that a page notices a new one.
pub data Photo { version: Text, file: SavedFile }

// Once staff have hidden an item, only its seller and its buyer see it.
pub data Item {
  sale_id: Text,
  details: ItemDetails,
  schedule: Schedule,
  photo: Photo? = none,
  status: Status = :listed,
  is_picked_up: Bool = false,
  is_hidden: Bool = false,
} where not is_hidden or photo is none
