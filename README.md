# Everything Goes by Friday

This is a web app for moving sales, where prices fall each day until the truck comes.

A seller lists each thing with a price, a daily drop and a lowest price. A shopper can buy it at today's price, or leave a hidden promise to buy when it falls to a figure that they choose. The promise that's reached first wins. Shoppers are mailed a notice the evening before their promise comes due, while they can still withdraw it.

The seller sees what's sold, what's promised and what may remain, and ticks things off as they're picked up. No money goes through the app, so buyers pay at pickup. If a buyer doesn't come in time, asks out or is disabled, the seller can release the deal, and the item goes back on sale. Those whose promises missed it can stand by for that.

Anyone can browse, and anyone who joins can shop or sell. Staff can take down or hide items, and invite or disable members. Admins also give roles, and can demote or disable each other. NOTES.md has the exact rules.

## Hold a first sale
Run this in the project's folder, and open http://127.0.0.1:8081.

    stet run --watch

On your own machine the app sends no mail, and prints it in that terminal instead.

1. **Join as the seller.** Click "Sign in or join", and then "Create an account". Enter ann@example.com, the name Ann and a password that isn't a common one, such as lamp-to-oslo, and click "Join". Copy the code from the terminal into the form, and click "Join" again.
2. **Start a sale.** Click "Moving? Start a sale". Call it Off to Oslo, in Elmwood, with a moving day that's a week from today and 12 Elm Street as its pickup address. Click "Start the sale".
3. **List two things.** Click "List an item". Enter Sofa, with 100 as its price today, 15 as its daily drop and 50 as its lowest price, and click "List it". List a Lamp with the same prices.
4. **Join as a shopper.** Nobody can shop at their own sale, so choose "Sign out" from the menu under Ann's name. Then join as Bo, with bo@example.com.
5. **Buy the sofa.** Open Off to Oslo, and then Sofa. Click "Buy it now for $100", and then "Buy it". The page shows the pickup address, and the terminal shows a mail to each of them.
6. **Make a promise on the lamp.** Go back to the sale, and open Lamp. Type 75 as your figure, click "Make a promise", and then "Promise". The lamp will cost $85 tomorrow and $70 the day after, so that's when Bo gets it, for $70, unless someone gets it first.
7. **See where things stand.** "Your finds" shows Bo the sofa and his promise. Sign in as Ann, and open the sale under "Selling" to see that both things are spoken for.

## What's proved, and what's only tested
    stet prove          # proves the claims
    stet test           # runs the tests, which need Node 22.15 or later, and Chromium

These are proved of the server, for every input:
- **Prices and winners.** A price falls by its drop each day, and stops at its lowest. The promise that's reached on the earliest day wins, at that day's price, and a tie goes to whoever promised first. Nobody pays more than they promised.
- **Shopping.** A purchase, a promise, a withdrawal, asking out and standing by each go through just when the rules allow them. Nobody buys or promises under a wording, a photo, prices or a moving day other than those that their page sent as seen.
- **What no call or job can do.** None can change an item's wording or prices under a promise or a buyer, let anyone jump the line, or take an item from its buyer except by a release. Only its seller changes a sale or an item, apart from a purchase and what staff take down or hide. src/state.stet lists these rules and the rest.
- **Releases.** Only the seller releases a deal, and only one that isn't ticked off and is past its collect-by day, or whose buyer is asking out or is disabled. That buyer can't buy the item or make a promise on it again, and only those who stood by are still committed to it.
- **Staff.** Disabling an account cancels its waiting promises and its standing by, and nobody else's. Staff hide only the wording and photo that their page sent as seen. Neither changes who got an item, or its price.
- **The seller's forecast.** If nobody acts, each line of the overview comes true.
- **Secrets.** At someone else's sale, even staff can't learn of other people's promises, who else got an item, asked out, stood by or was released, or the pickup address before they've got something there. That's proved for one reply at a time, from an item's page, a sale's page, the finds and most calls that act on an item, and for the words of the evening's notice. src/secrecy.stet lists them.
- **Parts of the mail.** The app works out correctly which promises are owed a notice, given when each started waiting, and whether a new moving day cuts one off or revives it.

Two rules aren't proved, but are checked before every change is saved: only staff can set someone else's name, and nobody lists more than 3,000 items.

Everything else is only tested, which includes:
- who is mailed and when, and what each mail says, even when it's held up;
- that the other calls and mails keep the secrets, and that no change copies one to somewhere public;
- who may call what, such as that a visitor can only look;
- starting a sale, listing and editing, uploading photos, the pickup list, and which sales the first screen lists;
- finding the date and six o'clock in a sale's time zone, and that the jobs run then;
- the whole page, with its totals, and that what it sends as seen is what it showed;
- races, lost replies, crashes and upgrades.

The proofs trust the server's clock, and Stet's store and sign-in. They say nothing of a call that panics, of how long one takes, or of rows that another version saved.

## Limits
### For everyone
- A sale holds up to 300 items, and its moving day is at most a year ahead. An account can ever start 50 sales and list 3,000 items, counting those that are over or taken down.
- An item has one photo, and a seller may keep 1,000 photos, or 300 MB. Past that, they're wrongly told that the site has no room and to try later. A photo that fails is only listed as "photo.jpg".
- The page strips a photo of its location. One that's sent to the server some other way keeps it, and any visitor can fetch it.

### For shoppers
- A late change of moving day can leave you only minutes. An earlier truck can end your time to collect tonight, and the seller may then release you. A later one can revive a promise just before the midnight at which it wins, with no evening's notice. You're mailed the new day either way.
- A promise holds your place in line, and not the item. Until it comes due, someone can buy the item, an earlier truck can cut the promise off, or the item can be taken down. You aren't mailed of a take-down, even after you've had your notice.
- A sale can move to another neighborhood or address under your promise, and you aren't mailed.
- You can be offered standing by, and later be mailed that your promise is waiting again, with a figure that the truck has cut off. Your finds only say so after the release.
- Every change of moving day is mailed, so a seller can flood you with mail, and you can't turn it off.
- An item's page still tells its buyer to collect it and pay after it has been ticked off.
- Anyone who sees a released item go straight to a new buyer can guess that somebody had stood by, though not who.

### For sellers
- A promise that the truck has cut off still fixes your prices. To cut them, you have to take the item down and list it again.
- "Remove photo" asks no question, and under a promise no photo can be put back.
- A buyer keeps seeing your pickup address, and every later change to it, even long after they've picked up.
- If moving day ends while you're confirming a release, the item is left unsold, though the question said that it goes back on sale.
- The search in your table of items doesn't go by the days and prices as they're shown, so it misses "Wednesday" and "$1,000".

### For staff and hosts
- A disabled seller's sale stays on the first screen and goes on taking buyers, though the seller can't sign in to see them.
- Staff can't remove a sale's own name or description, which its seller can change even once it's over. A hidden item's description is still sent to those who have it in their finds, though the page doesn't show it.
- "Disable" asks no question, cancels that person's promises for good, and doesn't mail them.
- Mail is given up after three days, so in a longer outage of the relay a buyer may never be told of a win. Tries can be ten minutes apart, so a notice can miss midnight even if the relay is back just before.
- A mail that's held up can still mislead. It can say when a promise comes due after that has been withdrawn, or that an item is no longer for sale to the person who has since won it.
- A mail can be sent twice if the server dies just as the relay takes it. One that the relay has taken still arrives, even after midnight or its deal's release.
- A wrong clock does lasting harm. One that runs ahead, even for a moment, makes early wins that stand, and can stop a sale's notices. One that's set back reopens a sale that has ended, or a win in the two seconds or so before it's saved.

## Finding your way
src/ is the server, site/ is the page, and share/ is for both. Start with src/deals.stet and src/lots.stet, which work out what became of an item, and src/access.stet, which says who may see and do what. The tests are beside the code, and share the helpers in src/helpers/. AGENTS.md says what to watch for when you change something.

The page uses Stet's look, data table, zoomable pictures, uploads, icons, dialogs, menus, tabs, toasts and combobox. The price steps are drawn by hand, since Stet has no part for charts. The cropper is left out, since it needs extra/page_photo, which this copy of Stet lacks.

## Putting it online
Stet's pages are experimental, and `stet doc KNOWN.pages` lists their known bugs.

For a hosting service, run `stet release --verify --target x86_64-linux-gnu` and then `stet deploy docker`, which adds a Dockerfile and out/backup. Ship everything in out/, and give it these settings. `stet doc DEPLOY BACKUPS` has the rest.
- HOST=0.0.0.0 serves other machines, and PORT is 8080 by default. HOSTS lists the names that people call it by, separated by commas, such as notes.example.com or a router's nas.lan or nas.fritz.box. The server refuses any other, apart from an address or a local name such as localhost.
- STET_BEHIND_PROXY=https says that a proxy in front of it handles TLS. With no proxy, as on a local network, set it to `none`. Passwords and cookies then travel unencrypted.
- DATA is the folder that it saves in, which has to be on a disk that lasts. After the first start, set DATA_THERE=1, so that it won't start empty if that disk is missing. Back it up with `out/backup --from FOLDER --to NEW_FOLDER`, and never with cp.
- ADMIN_EMAIL and ADMIN_PASSWORD add an admin. Use an address that's yours, since its mail can reset the password. If no admin can sign in, a new address adds another.
- SMTP is the mail relay's HOST:PORT, and SMTP_LOGIN is user:password@HOST if it needs a login. MAIL_FROM is the sender's address, and SITE_URL is where a mail's links lead.

You can't always go back to an earlier version:
- One from before hiding won't start on the data once an item has been hidden.
- One from before releasing won't start once a sale has days to collect, or anyone has asked out, stood by or been released.
- One from before the evening's notice won't start once a later version has had a sale that's still on.
- The rest start, but leave unsent any mail about requests and releases that this version has queued. One from before a new moving day was mailed to those who stand by leaves the mail about plans unsent too.
