# Notes

## Open questions
None.

## Rules that must always hold
Who may see and do what:
- A visitor may look at every sale and its prices, and do nothing else.
- Anyone who has signed in may hold a sale, and shop at anyone's but their own.
- Only its seller changes a sale, or what's listed in it. Staff may take an item down or hide it
  too.
- Nobody buys, promises, withdraws, asks out or stands by in someone else's name.
- A shopper can't tell whether anyone else's promise is waiting. Nor can staff.
- Only the seller and that buyer learn who got an item, asked out of it or was released from it.
- Only the seller and their buyers see the pickup address.
- Nobody learns who else is standing by, and only the seller may learn whether anyone is.
- No mail, refusal, disabling, hiding or release gives away one of those secrets. The one exception
  is that staff who are selling may disable a shopper, and see their items' counts of promises fall.

Prices and promises:
- A price falls by its daily drop each day, and never goes below its lowest price.
- Whoever buys an item pays today's price.
- The promise that's reached on the earliest day wins, at that day's price. Of those reached on the
  same day, the one made first wins, even if a later one named more.
- Nobody pays more than they promised.
- Nobody can buy an item or withdraw a promise once a promise on it has come due.
- Nothing is bought, promised or won after moving day.
- Nobody loses their promise, or their place in line, through another shopper's promise or
  withdrawal.
- While an item has a buyer or a promise, even one that the truck has cut off, its wording and
  prices don't change, and its photo can be removed, but not added or replaced.
- Nobody is held to something that they didn't see. The call is refused if any of these isn't as
  their page showed it when it asked, though a change that has been undone doesn't count:
  - to buy or promise, the item's wording, photo and prices, and moving day;
  - to stand by, the deal and moving day;
  - to release, tick off or ask out, the deal;
  - to take an item down, its wording and prices;
  - to hide an item, its name, description, category and photo, even if that was only removed.

Deals:
- An item has one buyer at most, who keeps it at their price until the seller releases it, even if
  the server's clock is later set back.
- Disabling an account or hiding an item never changes who got an item, or its price.
- Only the seller releases a deal, only if it isn't ticked off, and only when its collect-by day has
  ended, or its buyer is asking out or is disabled. A release is final.
- A released buyer never buys, promises or wins that item again.
- Nobody who missed an item is committed to it again unless they chose that, for that very deal.
- The evening's notice never changes who gets an item, on what day or at what price, and isn't sent
  once it's too late to withdraw.

## Other rules
Sales and items:
- Days change at midnight in the sale's time zone. Its zone, its currency and the time that it gives
  buyers to collect never change.
- Where the form, a page or a mail names a zone by an offset, a minus means behind GMT and a plus
  ahead. So the tz database's Etc/GMT-5 is called GMT+5.
- Moving day is itself a day of the sale. Until it ends, it can be changed, but not to a day that
  has passed. Promises that it cuts off don't come due, unless it's put back in time.
- The first screen lists a sale while it has an item that isn't hidden or taken down, until moving
  day ends. Its link works even when it isn't listed.
- An item's price starts to fall from the day it's listed or edited.
- The page shrinks a photo before it's sent. Its seller can remove it at any time.
- An item can be taken down until it's bought, a promise on it is due, or its sale ends. That's
  final. It cancels its waiting promises, and deletes its photo.
- Staff and admins can hide an item that has gone, or whose sale is over. That's final, and deletes
  its photo. Its buyer and its seller keep the rest, and see that staff hid it. Everyone else, staff
  included, sees it as taken down, so someone who has a promise on it, or was released from it,
  still has its name in their finds.
- The seller gets each buyer's name and email.

Promises and accounts:
- A promise has to be below today's price, and one that the price will reach by moving day.
- A shopper has one promise on an item. To change it they withdraw it, and go to the back of the
  line. Withdrawing, or ending standing by, goes through whichever moving day their page showed.
- The seller sees how many promises are waiting on an item, and the day and price at which it would
  go, but no names or figures. A shopper who spots an edit or a new photo learns that none was
  waiting just then.
- Someone whose promise missed can stand by with their old figure, or stop, while the item is
  another's and the sale is on. No screen shows anyone else that they are, not even the seller's.
- Disabling an account cancels its promises on everything that's still for sale and ends its
  standing by, and enabling it restores neither. An account that an earlier version disabled loses
  its waiting promises when the server starts.
- An invitation can be deleted until it's used, which frees its address. An account can't be.

Collecting and releasing:
- A sale gives buyers 1 to 14 days to collect, or until moving day. The form suggests 2.
- A deal's collect-by day is its own day plus those days, or the current moving day if that's
  sooner. Shoppers see it before they buy or promise, and it's in the buyer's mail and finds.
- A deal is overdue once that day has ended, unless it's ticked off. Nothing lapses by itself.
- The pickup list has each collect-by day, puts buyers with something overdue first, and shows who
  is asking out or is disabled. On a phone it comes before the sale's summary.
- A buyer can ask out of something that isn't ticked off, and can take that back. The deal stands
  meanwhile. A tick hides the request, and it's back if the tick is undone.
- The seller confirms a release, of one deal or of all of a buyer's that qualify at that sale. If
  any of those that she saw no longer qualifies, none is released.
- A released deal leaves the totals and the pickup list. Its buyer sees it as released in their
  finds, and loses the address unless they have another deal there.
- A released item costs what it would had it never gone. Promises that stand by wait again in their
  old order, and the rest end. The first made of those at or above today's price wins at once, at
  today's price. If the sale is over or the item is hidden, it's left unsold, and all of its
  promises end.
- A promise that ends in a release leaves its maker's finds. They can't stand by for a later deal,
  and don't hear if that's released too.

Mail:
- When an item goes, just its buyer and its seller are mailed.
- A new moving day is mailed to the sale's buyers who have something still to pick up, to the
  shoppers with a promise on something still for sale, and to those whose finds show them as
  standing by there. It names each of the reader's own promises that it cuts off or revives, with a
  revived one's day and price. It also names what they stand by for, and says that they can stop.
- A change to the pickup address or times is mailed to just the buyers who have something still to
  pick up, as a link to their finds. No other change to a sale is mailed.
- The seller is mailed the first time that a buyer asks out of a deal.
- A release is mailed to its buyer. If the item is then for sale, everyone who missed it is mailed
  that it's back, and whether their own promise is waiting.
- One change to a sale, or one release, sends a person one mail at most, apart from a win's.
- While the settings for mail are wrong, mail waits and nobody can join.
- A mail that's held up goes by how things stand when it's sent:
  - A deal's mails, and its buyer's request, aren't sent once it's released. Until then the request
    is, even if it has been taken back or ticked off.
  - Word of a new address is left out for someone who no longer has a deal there.
  - Word of a new moving day gives the latest day too, if that has changed again. It leaves out what
    its reader no longer stands by for. If that was their only reason to be told, it isn't sent,
    unless a release has since put their promise back or given them the item.
  - Word that an item is back says if it's no longer for sale.
  - A notice leaves out any promise that has since stopped waiting or been cut off, even if it's now
    waiting again, and gives the collect-by days as they now are. It isn't sent if that leaves
    nothing.

The evening's notice:
- At 6 pm in a sale's time zone, each shopper with a waiting promise there that comes due tomorrow
  gets one mail, wherever they are in line. If the server is down then, it goes when that next
  starts, if that's before midnight. The seller gets none.
- It names each such item, with the day, the price that they'd pay and its collect-by day. It says
  that they can withdraw until midnight, names the zone and links to their finds. It has no address.
- A promise has to have been waiting since before six. One that's made, made afresh, put back by a
  release or revived by a new moving day after that gets no notice that evening. One that an earlier
  version saved without its time counts as made before six.
