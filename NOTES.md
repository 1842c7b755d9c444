# Notes

## Open questions
None.

## Rules that must always hold
Who may see and do what:
- A visitor may look at every sale and its prices, and do nothing else.
- Anyone who has signed in may hold a sale, and shop at anyone's but their own.
- Only its seller changes a sale, or what's listed in it. Staff may take an item down or hide it
  too.
- Nobody buys, promises, withdraws, asks out or stands by in someone else's name.
- A shopper can't tell whether anyone else's promise is waiting. Nor can staff.
- Only the seller and the buyer learn who got an item.
- Only the seller and their buyers see the pickup address.
- Only the seller and that buyer learn who asked out or was released.
- Nobody learns who else is standing by, and only the seller may learn whether anyone is.
- No mail, refusal, disabling, hiding or release gives away one of those secrets. The one exception
  is that staff who are selling may disable a shopper, and see their items' counts of promises fall.

Prices and promises:
- A price falls by its daily drop each day, and never goes below its lowest price.
- Whoever buys an item pays today's price.
- The promise that's reached on the earliest day wins, at that day's price. Of those reached on the
  same day, the one made first wins, even if a later one named more.
- Nobody pays more than they promised.
- Nobody can buy an item or withdraw a promise once a promise on it has come due.
- An item has one buyer at most, who keeps it at their price until the seller releases it, even if
  the server's clock is later set back.
- Only the seller releases a deal, only if it isn't ticked off, and only when its collect-by day has
  ended, or its buyer is asking out or is disabled. A release is final.
- A released buyer never buys, promises or wins that item again.
- Nobody who missed an item is committed to it again unless they chose that, for that very deal.
- Disabling an account or hiding an item never changes who got an item, or its price.
- Nobody loses their promise, or their place in line, through another shopper's promise or
  withdrawal.
- An item's wording and prices don't change while it has a promise or a buyer.
- Nobody is committed to an item under a photo other than the one that they saw. While it has a
  promise or a buyer, its photo can be removed, but not added or replaced.
- Staff never hide a wording or a photo other than the one that they saw.
- Nobody buys, promises or stands by under a moving day other than the one that they saw.
- Nothing is bought, promised or won after moving day.
- A notice never changes who gets an item, on what day or at what price.
- No notice is sent once it's too late to withdraw.

## Other rules
- Days change at midnight in the sale's time zone. Its zone, its currency and the time that it gives
  buyers to collect never change.
- Where the form, a page or a mail names a zone by an offset, a minus means behind GMT and a plus
  ahead. So the tz database's Etc/GMT-5 is called GMT+5, at older sales too.
- Moving day is itself a day of the sale, which closes when that day ends.
- The seller sees how many promises are waiting on an item, and the day and price at which it would
  go, but no names or figures. A shopper who spots an edit or a new photo learns that none was
  waiting just then.
- A promise has to be below today's price, and one that the price will reach by moving day.
- A shopper has one promise on an item. To change it they withdraw it, and go to the back of the
  line.
- Moving day is from today to a year ahead, and can be changed until it has passed. If it's brought
  forward, promises that it cuts off don't come due, unless it's put back in time.
- The first screen lists a sale while it has an item that isn't hidden or taken down, until moving
  day ends. Its link always works.
- A sale holds up to 300 items. An item's price starts to fall from the day it's listed or edited.
- An account can ever start 50 sales and list 3,000 items, counting those that are over or taken
  down.
- An item has one photo, which the page shrinks and strips of its location. It can be removed at any
  time. A seller may keep 1,000 photos, or 300 MB.
- A purchase or a promise is refused if the wording, the photo or the prices aren't as the shopper
  saw them. A change that has been undone doesn't count, as when a photo is added and removed again.
- A purchase, a promise or standing by is also refused if moving day isn't the one that the page
  showed when it asked, and the shopper is told to take another look. Again, a change that has been
  undone doesn't count. Nothing else is refused for this, so they can always back out.
- A promise that the truck has cut off still keeps an item's wording, photo and prices fixed.
- An item can be taken down until it's bought, a promise on it is due, or its sale ends. That's
  final. It cancels its waiting promises, and deletes its photo.
- Staff and admins can hide an item that has gone, or whose sale is over. That's final, and deletes
  its photo. Its buyer and its seller keep the rest, and see that staff hid it. Everyone else, staff
  included, sees it as taken down, so someone who has a promise on it, or was released from it,
  still has its name in their finds.
- Hiding is refused if the item's name, description, category or photo isn't as staff saw it, even
  if the photo was only removed, and they're told to look again. A new buyer or price doesn't count.
- Disabling an account cancels its promises on everything that's still for sale and ends its
  standing by, and enabling it restores neither. Everyone else keeps their order. What it has bought
  or won stands, as do its sales. An account that an earlier version disabled loses its waiting
  promises when the server starts.
- No money goes through the app. Buyers pay at pickup, and the seller gets their name and email.
- The buyer and the seller are mailed when an item goes. Those who missed it aren't.
- A new moving day is mailed to the sale's buyers who have something still to pick up, and to the
  shoppers with a promise on something still for sale. The mail names each of the reader's own
  promises that the change cuts off or revives, with a revived one's day and price.
- A new moving day is also mailed to everyone whose finds show them as standing by there. The mail
  names each such item, and says that they can stop in their finds. If it's held up, it leaves out
  what they no longer stand by for. If that was their only reason to be told, it isn't sent, unless
  a release has since put their promise back or given them the item.
- A change to the pickup address or times is mailed to just the buyers who have something still to
  pick up, as a link to their finds.
- One saved change sends a person one mail at most, and other changes to a sale send none. A mail
  that's held up until moving day has changed again says so, and gives the latest day.

Collecting and releasing:
- A sale gives buyers 1 to 14 days to collect, or until moving day, as older sales do. The form
  suggests 2.
- A deal's collect-by day is its own day plus those days, or the current moving day if that's
  sooner. Shoppers see it before they buy or promise, and it's in the buyer's mail and finds.
- A deal is overdue once that day has ended, unless it's ticked off. Nothing lapses by itself. The
  pickup list has the day, and puts buyers with something overdue first.
- A buyer can ask out of something that isn't ticked off, and can take that back. The deal stands
  meanwhile. The seller is mailed the first time for each deal. A tick hides the request, and it's
  back if the tick is undone.
- The pickup list shows who is asking out, and whose account is disabled. On a phone it comes before
  the sale's summary.
- The seller confirms a release, of one deal or of all of a buyer's that qualify at that sale. It
  covers just the deals that she saw, and if any of those no longer qualifies, none is released.
- Releasing, ticking off, asking out and standing by are refused if the deal is no longer the one
  that the person saw.
- A released deal leaves the totals and the pickup list. Its buyer is mailed, sees it as released in
  their finds, and loses the address unless they have another deal there.
- Someone whose promise missed can stand by with their old figure, or stop, while the item is
  another's and the sale is on. No screen shows anyone else that they are, not even the seller's.
- A released item keeps its link, wording and photo, and costs what it would had it never gone.
  Promises that stand by wait again in their old order, and the rest end. The first made of those at
  or above today's price wins at once, at today's price, with the usual mails. Anyone who sees the
  item go straight to a new buyer can guess that somebody had stood by, but not who.
- Otherwise everyone who missed it is mailed that it's back, and whether their own promise is
  waiting. If the sale is over or the item is hidden, it's left unsold, all of its promises end, and
  only the released buyer is mailed.
- A promise that ends in a release leaves its maker's finds. They can't stand by for a later deal,
  and don't hear if that's released too.
- Apart from a win's usual mails, one release sends a person one mail at most.
- A deal's mails that are still held up when it's released aren't sent, and that includes its
  buyer's request to be released. Nor is word of a new address, to someone who no longer has a deal
  there. A request whose deal stands is mailed even if it has been taken back. A held-up mail that
  an item is back says if it's no longer for sale.

The evening's notice:
- At 6 pm in a sale's time zone, each shopper with a waiting promise there that comes due tomorrow
  gets one mail, wherever they are in line. The seller gets none.
- It names each such item, with the day, the price that they'd pay and its collect-by day. It says
  that they can withdraw until midnight, names the zone and links to their finds. It has no address.
- A promise has to have been waiting since before six. One that's made, made afresh, put back by a
  release or revived by a new moving day after that gets no notice that evening.
- If the server is down at six, the notice goes when it next starts, if that's before midnight.
- A notice that's held up leaves out any promise that has since stopped waiting or been cut off,
  even if it's now waiting again, and gives the collect-by days as they now are. It isn't sent if
  that leaves nothing, or once midnight has passed.
- A promise that an earlier version saved gets its notice too. It counts as made before six, since
  that version didn't record the time.
