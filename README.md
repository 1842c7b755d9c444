# Everything Goes by Friday

A moving sale where prices fall each day until the truck comes. A seller lists things with a price, a daily drop and a lowest price. Shoppers buy at today's price, or leave a hidden promise to buy when it falls to their figure. They're mailed the evening before it comes due, while they can still withdraw. The seller sees what's sold, what's promised and what may remain, and ticks things off at pickup. If a buyer doesn't come in time, asks out or is disabled, the seller can release the deal, and those who missed the item can stand by for that. Anyone can browse, and anyone who joins can shop or sell. NOTES.md has the rules.

    stet run --watch    # serves it at http://127.0.0.1:8081, and prints the mail, such as your code to join
    stet test           # runs the tests, which need Node 22.15 or later, and Chromium
    stet prove          # proves the claims

## What's proved
- A price falls by its drop each day, and stops at its lowest price (share/schedule.stet).
- The promise that's reached on the earliest day wins, at that day's price, and a tie goes to whoever promised first. The winner never pays more than they promised (src/deals.stet).
- A deal's collect-by day is its own day plus the days that the sale gives, or moving day if that's sooner (share/collecting.stet).
- No call or background job can break these rules (src/state.stet and src/rules.stet):
  - Nobody buys, promises or withdraws while an item has a buyer or a promise that's due, or once moving day is over.
  - A purchase is in the caller's own name, at today's price, and not at their own sale.
  - A shopper can only join the back of an item's line of promises, or leave it. Nobody else can take them out of it, unless their account is disabled or a deal on the item is released, and the rest keep their order.
  - An item's wording and prices don't change while it has a promise or a buyer. Nor is its photo added or replaced then.
  - Only its seller changes a sale or an item, except that a shopper can buy an item and staff can take one down or hide it.
  - Only staff hide an item, and only once it's no longer for sale. It then stays hidden.
  - An item that's taken down keeps no photo.
  - Nobody starts more than 50 sales, and the days that a sale gives to collect never change.
  - Only the seller releases a deal, only if it isn't ticked off, and only when its collect-by day has ended or its buyer is asking out or is disabled. That can't be undone, and that buyer can't buy the item or make a promise on it again.
  - Only its buyer asks out of a deal, or takes that back. A shopper stands by only for themselves, and for the deal that the item has just then.
  - A released item keeps its wording, photo and prices. The only promises that wait again are those that stood by for that deal, in their old order, and never a released buyer's.
  - The first of those that's at or above today's price wins at once, at today's price. If there's none, the item is for sale again. But if the sale is over or the item is hidden, it's left unsold.
- Until a deal is released, no edit, disabling, hiding, new moving day or later date changes its buyer or its price (those rules, and src/lots.stet).
- Once the job that mails a win has run, the win is saved, and setting the clock back can't undo it (src/deal_mail.stet).
- No promise wins an item that has been taken down (src/lots.stet).
- A fair purchase, promise or withdrawal is accepted, and no other is (src/buying.stet and src/promises.stet):
  - A purchase is fair if the item is someone else's and still for sale, the shopper hasn't been released from it, and they saw its wording, its photo, its prices and moving day as they are today. It's then theirs at the price that they saw.
  - A promise also has to be their only one on that item, for a figure that's below today's price and is reached by moving day. It joins the back of the line with that figure.
  - A withdrawal is fair if the item is still for sale, and they have the promise that they name. It removes only theirs.
- A release goes through just when each deal that it names is still that buyer's and may be released. It releases all of those, and touches no other item (src/releasing.stet).
- Ticking an item off as picked up is accepted just when its seller does it, and names its present buyer (src/pickups.stet). That the tick is then saved is only tested.
- A buyer can always ask out of what isn't ticked off, or take that back. That changes no deal or promise (src/releasing.stet).
- Someone whose promise missed can stand by, or stop, just when the sale is on, the item isn't hidden, and the deal and their figure are the ones that they saw. To stand by, but not to stop, they also have to have seen moving day as it is. That changes no deal or promise either (src/standing_by.stet).
- Disabling an account cancels its promises on everything that's still for sale, and ends its standing by. It changes no item or sale, and nobody else's promises or standing by. Enabling it again restores nothing (src/people.stet).
- Staff can hide an item that has gone or was left unsold just when its wording and photo are the ones that they saw, whoever has it now and at whatever price. No date then changes what became of it (src/hiding.stet).
- An item's page is sent today's price and what has really become of the item. Neither it nor a sale's page shows a hidden item to anyone but its seller and its buyer (src/browsing.stet).
- When moving day changes, the app works out correctly whether that cuts a promise off or revives it, and a revived one's day and price (src/plan_mail.stet). The shoppers that it finds to be standing by for an item are just those whose finds show that (src/audiences.stet). Who is then mailed, and what the mail says, are only tested.
- These parts of the evening's notice are proved (src/audiences.stet, src/promises.stet and src/evening_mail.stet). That it's sent, to whom and when, and which items it names, are only tested.
  - A promise is owed a notice just when it's still waiting, comes due the next day, and hasn't started waiting at six or later. So whoever would win the next day is owed one, unless they started that late.
  - Making a promise starts its own wait, and nobody else's. That a release or a new moving day restarts a wait, and that nothing else does, is only tested.
  - Queuing the notices changes no item, promise or sale.
  - A notice has nothing to say once the day that it warns of has come, or once its reader has no promise waiting on any of its items.
- Only its seller gets a sale's overview, which has one line for each item that hasn't been taken down. If nobody acts, every line comes true: what's sold stays sold on that day at that price, what's promised goes on the day and at the price shown, and what may remain is left unsold. Each line counts all of its item's waiting promises (src/overview.stet).
- At someone else's sale, these are secret, even from staff and admins (src/secrets.stet):
  - other people's promises;
  - who else got an item, or was released from it;
  - whether anyone else is asking out or standing by;
  - the pickup address, until you've bought or won something there.
- None of the following gives those away, since its answer or refusal is the same whatever they are (src/secrecy.stet):
  - an item's page, a sale's page and a shopper's finds;
  - buying, promising, withdrawing, asking out and standing by;
  - trying to release a deal at someone else's sale;
  - what an evening's notice says once it's queued, and whether it's dropped. The other mails are only tested;
  - editing an item, taking it down, hiding it, removing its photo and ticking it off;
  - what the first screen says of each sale. Choosing which sales it lists is only tested (src/secrecy.tests), though the one thing that it can ask about their items is proved to keep the secrets.

## Where the proofs stop
- They trust the server's clock, and take the sale's date as given. A running server saves a win about two seconds after it comes due, and until then, setting its clock back past midnight would reopen it. Setting it back also reopens a sale that has just ended, and a clock that runs fast makes early wins that stand, and can skip evenings' notices.
- Once a shopper has committed, only the item's wording, photo and prices are fixed, and the photo can still be removed. Moving day, and with it the collect-by day, can change afterward. So can the pickup address (NOTES.md).
- They keep a shopper's place in line, but until their promise comes due, someone can buy the item, its seller or staff can take it down, or an earlier truck can cut the promise off.
- They trust Stet's store and its sign-in, and say nothing of a call that panics or of how long one takes. They end at the server's answer, and don't cover the page.
- The ones about secrets compare one reply at a time, from just the calls that are listed above. They wouldn't notice a change that copied a secret to somewhere public, such as a user's name. They don't hide that an item was released or how often, and someone who sees it go straight to a new buyer can guess that somebody had stood by.
- The rules in src/state.stet are about changes, so they don't vouch for rows that another version saved.

## What's checked as it runs
Every change is checked against the rules in src/state.stet before it's saved. Two of them are only checked, and not proved: that only staff can set someone else's name, and that nobody lists more than 3,000 items. It's also checked that a hidden item has no photo, and that an account is disabled before its promises are canceled or its standing by is ended.

## What's only tested
- That no other route gives away one of the secrets, and that no write passes one on, disabling and releasing included. src/access.tests plays each scene twice, and compares what's sent to outsiders: other shoppers and staff, and in most scenes a visitor and an admin. That the seller's overview and pickup list don't show who is standing by has one plain test.
- Who may call what, including that a visitor can only look, and that only the seller gets the pickup list.
- That a change of plans is mailed once to just the right people, and tells each only what concerns them. src/model.tests compares everyone's mail with a plain model.
- Who is mailed about a request or a release, and what they're told, which the model covers too. That a mail which is held up doesn't tell anyone of a deal or a request once that deal is released, or name what its reader no longer stands by for.
- That the evening's notice goes once to each shopper who is owed it, at the sale's six o'clock or when the server next starts, for older promises too. What it says, which the model covers, and that it's checked again just as the relay takes it.
- That a hidden item reads as taken down in other people's finds and refusals, and that a start cancels the promises of accounts that are already disabled.
- That the job runs for each win, at the sale's midnight or when the server next starts.
- Finding the date and six o'clock from the clock and the time zone, which is tried for a year in every zone. That each offset in the form, the pages and the notice is the true one.
- That a fair edit, take-down or new moving day goes through, and that a sale's page, a shopper's finds, the pickup list, with what it shows as overdue or asked out of, and the overview's names and today's prices are right. src/model.tests compares those with a plain model, over generated weeks.
- Starting a sale, listing an item, which sales the first screen lists, and every total and drawing on the screens.
- That what the page sends as seen is what it showed when it asked (src/stale_pages.tests).
- Races, screens that are out of date, lost replies, crashes, photos and mail.

A photo's location is removed by the page, so one that's sent to the server some other way keeps it. A mail can be sent twice if the server dies just as the relay takes it, and one that the relay has already taken when its deal is released still arrives. A notice that the relay has taken before midnight may reach its reader later.

## Finding your way
src/ is the server, site/ is the page, and share/ is for both. Start with src/deals.stet and src/lots.stet, which work out what became of an item, and src/access.stet, which says who may see and do what.

The page uses Stet's look, data table, zoomable pictures, uploads, icons, dialogs, menus, tabs, toasts and combobox. The price steps are drawn by hand, since Stet has no part for charts. The cropper is left out, since it needs extra/page_photo, which this copy of Stet lacks.

Staff can take down or hide items, invite members and disable them. Admins also give roles, and can demote or disable each other. Neither can see anyone's promises, with one exception at their own sales, which NOTES.md gives.

## Putting it online
Stet's pages are experimental, and `stet doc KNOWN.pages` lists their known bugs.

For a hosting service, run `stet release --verify --target x86_64-linux-gnu` and then `stet deploy docker`, which adds a Dockerfile and out/backup. Ship everything in out/, and give it these settings. `stet doc DEPLOY BACKUPS` has the rest. Once an item has been hidden, a version from before hiding won't start on the data. The same goes for one from before releasing, once a sale has days to collect, or anyone has asked out, stood by or been released, and for one from before the evening's notice, once this version has had a sale that's still on. One from before those who stand by were mailed a new moving day does start, but leaves unsent the mail about plans that this version has queued. Any earlier version leaves this one's mail about requests and releases unsent.
- HOST=0.0.0.0 serves other machines, and PORT is 8080 by default. HOSTS lists the names that people call it by, separated by commas, such as notes.example.com or a router's nas.lan or nas.fritz.box. The server refuses any other, apart from an address or a local name such as localhost.
- STET_BEHIND_PROXY=https says that a proxy in front of it handles TLS. With no proxy, as on a local network, set it to `none`. Passwords and cookies then travel unencrypted.
- DATA is the folder that it saves in, which has to be on a disk that lasts. After the first start, set DATA_THERE=1, so that it won't start empty if that disk is missing. Back it up with `out/backup --from FOLDER --to NEW_FOLDER`, and never with cp.
- ADMIN_EMAIL and ADMIN_PASSWORD add an admin. Use an address that's yours, since its mail can reset the password. If no admin can sign in, a new address adds another.
- SMTP is the mail relay's HOST:PORT, and SMTP_LOGIN is user:password@HOST if it needs a login. MAIL_FROM is the sender's address, and SITE_URL is where a mail's links lead.
