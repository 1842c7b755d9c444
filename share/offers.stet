// What someone saw of an item when they decided. The page sends it back, and the server compares.
import ./money { Price }
import ./schedule { Schedule }
import ./wording { ItemDetails }

// What a shopper agrees to. `price` is today's.
pub data Offer {
  id: Text,
  details: ItemDetails,
  photo_version: Text?,
  schedule: Schedule,
  price: Price,
}

// What staff judge an item by. Its buyer and its price are no part of that.
pub data Appearance { id: Text, details: ItemDetails, photo_version: Text? }

pub fn Offer.appearance(self) -> Appearance {
  Appearance { id: @id, details: @details, photo_version: @photo_version }
}
