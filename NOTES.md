# Notes

## Open questions
- **Should staff who are selling be able to disable a shopper?** Here they can. A seller sees how
  many promises are waiting on each item, so if a count falls just then, they can tell whose promise
  it was. That's only at their own sale. The alternative is to keep staff accounts from selling.

## Rules that must always hold
Who may see and do what:
- A visitor may look at every sale and its prices, and do nothing else.
- Anyone who has signed in may hold a sale, and shop at anyone's but their own.
- Only its seller changes a sale, or what's listed in it. Staff may take an item down or hide it
  too.
- Nobody buys, promises or withdraws in someone else's name.
- A shopper can't tell whether anyone else's promise is waiting. Nor can staff.
- Only the seller and the buyer learn who got an item.
- Only the seller and their buyers see the pickup address.
- No mail, disabling or hiding gives away one of those three secrets, but see the open question.

Prices and promises:
- A price falls by its daily drop each day, and never goes below its lowest price.
- Whoever buys an item pays today's price.
- The promise that's reached on the earliest day wins, at that day's price. Of those reached on the
  same day, the one made first wins, even if a later one named more.
- Nobody pays more than they promised.
- Nobody can buy an item or withdraw a promise once a promise on it has come due.
- Nothing is sold twice: once an item has gone, its buyer and its price never change, even if the
  server's clock is later set back.
- Disabling an account or hiding an item never changes who got an item, or its price.
- Nobody loses their promise, or their place in line, through another shopper's promise or
  withdrawal.
- An item's wording and prices don't change while it has a promise, or once it has gone.
- Nobody is committed to an item under a photo other than the one that they saw. While it has a
  promise, or once it has gone, its photo can be removed, but not added or replaced.
- Nothing is bought, promised or won after moving day.

## Other rules
- Days change at midnight in the sale's time zone. Its zone and its currency never change.
- Moving day is itself a day of the sale, which closes when that day ends.
- The seller sees how many promises are waiting on an item, and the day and price at which it would
  go, but no names or figures. A shopper who spots an edit or a new photo learns that none was
  waiting just then.
- A promise has to be below today's price, and one that the price will reach by moving day.
- A shopper has one promise on an item. To change it they withdraw it, and go to the back of the
  line.
- Moving day is from today to a year ahead, and can be changed until it has passed. If it's brought
  forward, promises that it cuts off don't come due, unless it's put back in time.
- The first screen lists a sale while it has an item that isn't hidden or taken down, until moving
  day ends. Its link always works.
- A sale holds up to 300 items. An item's price starts to fall from the day it's listed or edited.
- An account can ever start 50 sales and list 3,000 items, counting those that are over or taken
  down.
- An item has one photo, which the page shrinks and strips of its location. It can be removed at any
  time. A seller may keep 1,000 photos, or 300 MB.
- A purchase or a promise is refused if the wording, the photo or the prices aren't as the shopper
  saw them. A change that has been undone doesn't count, as when a photo is added and removed again.
- A promise that the truck has cut off still keeps an item's wording, photo and prices fixed.
- An item can be taken down until it's bought, a promise on it is due, or its sale ends. That's
  final. It cancels its waiting promises, and deletes its photo.
- Staff and admins can hide an item that has gone, or whose sale is over. That's final, and deletes
  its photo. Its buyer and its seller keep the rest, and see that staff hid it. Everyone else, staff
  included, sees it as taken down, so someone who had a promise on it still has its name in their
  finds.
- Nobody can undo a deal, even a no-show's or a stranger's. The seller can list the thing again.
- Disabling an account cancels its promises on everything that's still for sale, and enabling it
  restores none. Everyone else keeps their order. What it has bought or won stands, as do its sales.
  An account that an earlier release disabled loses its waiting promises when the server starts.
- No money goes through the app. Buyers pay at pickup, and the seller gets their name and email.
- The buyer and the seller are mailed when an item goes. Those who missed it aren't.
- A new moving day is mailed to the sale's buyers who have something still to pick up, and to the
  shoppers with a promise on something still for sale. The mail names each of the reader's own
  promises that the change cuts off or revives, with a revived one's day and price.
- A change to the pickup address or times is mailed to just those buyers, as a link to their finds.
- One saved change sends a person one mail at most, and other changes to a sale send none. A mail
  that's held up until moving day has changed again says so, and gives the latest day.
