# Reviews

## 2027-01-08, at ebf1363

I found three bugs, all in what people are told. None gave an item to the wrong person or at the
wrong price, lost a saved change, or gave away a secret.

### What I tried
- **The built server, with a mail relay on the loopback address:** a real six o'clock and a real
  midnight, a withdrawal and a purchase just after it, five buyers at once, a repeated call, calls
  by strangers and an admin, and a kill with mail queued. Odd names, addresses, amounts and zones.
  A relay that refuses one reader among good ones. With 13,500 promises on 2,700 items, the calls
  that I timed took 100 ms at most.
- **Scenes with the page:** confirming while the price, the truck or the deals to release change,
  an edit across midnight, a double click with a lost reply, amounts typed in four locales, and
  150 empty sales ahead of a real one. Held-up mail of each kind, and a clock that's wrong either way.

Below, it's Monday, March 1, and the truck comes on Friday. Ann's sofa costs $100, $85, $70, $55 and
$50 from Monday to Friday. Buyers have until moving day, unless it says otherwise.

### Bugs
1. **In a "GMT" zone with an offset, the deadline that's shown is hours out.**
   - Input: Ann starts a sale, types "GMT-5" as its time zone, and takes the one match, "Etc/GMT-5".
     Bo promises $85 for the sofa, and withdraws at 19:01 UTC on Monday, which is 2:01 pm at GMT-5.
   - Right: the item's page says "Prices drop at midnight, GMT-5 time", which is 05:00 UTC on
     Tuesday. NOTES.md says that days change at midnight in the sale's zone. So either he can still
     withdraw, or the form and the page shouldn't call this zone GMT-5.
   - Seen: "Your promise has come due, so it can't be withdrawn", and the sofa is his, ten hours
     early. The sale runs five hours *ahead* of GMT. His notice had come by 13:01 UTC, and said that
     he could withdraw "until midnight tonight, Etc/GMT-5 time". Ann can't change the zone later.
2. **A shopper can be committed to a collect-by day other than the one that they confirmed.**
   - Input: Bo clicks "Buy it now for $100". While he's reading the question, Ann moves the truck to
     today. A minute later he clicks "Buy it".
   - Right: NOTES.md says that shoppers see the collect-by day before they buy or promise. So he
     should be shown Monday before he's committed.
   - Seen: the question still says "You can't undo this, and have to collect it by Friday, Mar 5".
     The purchase goes through, and he's then told "Collect it by Monday, Mar 1". A promise of $85
     goes through in the same way, confirmed for Friday once the truck has moved to Tuesday. He gets
     no mail about the new moving day, since he had no promise when it changed.
3. **A held-up request to be released is mailed after the release.** This one is small.
   - Input: Bo buys the sofa, and then the relay goes down. He asks out, Ann releases him, and the
     relay comes back.
   - Right: no such mail. NOTES.md says "A deal's mails that are still held up when it's released
     aren't sent."
   - Seen: Ann gets "bo has asked to be released from Sofa. A deal stands unless you release it",
     as if her release hadn't worked.

### For the owner to decide
I saw each of these. The rules allow them, or README.md names the gap, but they could hurt someone.
- **A promise can be revived minutes before it wins.** Bo promises $70, and is mailed that a Tuesday
  truck cuts it off. At 11:58 pm on Tuesday, Ann moves the truck to Wednesday. He's mailed, and has
  two minutes to withdraw. That's the harm that the evening's notice is meant to prevent.
- **A buyer's time to collect can be cut to minutes.** Bo buys with two days to collect. At 11:55 pm
  Ann moves the truck to today, and at 12:05 she can release him as overdue.
- **A sale can move to another town under a waiting promise.** Ann changes its neighborhood and its
  address, and Cy, who has a promise there, isn't mailed.
- **A disabled seller's sale goes on taking buyers.** It stays on the first screen, and Cy can buy
  there with no warning, though the seller can't sign in to see or release the deal.
- **Mail can be lost for good.** After a relay outage of five days, neither Bo nor Ann was told that
  he'd won, since a mail is given up after three. And after an outage from six until 11:58 pm, his
  notice wasn't tried again before midnight. Neither README.md nor NOTES.md says so.
- **A wrong clock does lasting harm.** One that's set to Thursday for a moment makes a $55 promise
  win for good. It also stops that sale's notices once it's corrected, which README.md doesn't
  say: a promise that was made afterwards won on Wednesday with no notice. One that's set back
  lets someone buy at a sale that has ended.
- **Other held-up mail can mislead.** "Your promise on Sofa now comes due on Thursday" is still sent
  after Bo has withdrawn it. And if he wins a released item before the mail that it's back goes out,
  that mail tells him that "it's no longer for sale", beside the one that says it's his.
- **A shopper can stand by with a promise that can't win.** Cy buys the sofa, and the truck moves to
  Wednesday. Bo is still offered "Stand by at $55", and is later mailed that his promise "is waiting
  again". Only after the release do his finds say that it's cut off.
- **A hidden item's description is still sent** in the finds of someone who had a promise on it. The
  page doesn't show it, and NOTES.md mentions only the name.
- **A buyer's item page still says to collect it and pay** after it has been ticked off.
- **A photo that isn't sent through the page keeps its location,** and any visitor can fetch it.
- **Staff who are selling can find out who has promised,** by disabling a shopper and watching the
  count fall. That also cancels the promise.
- **The open question in NOTES.md is still open.** The second in line got the same notice as the
  first. I agree that mailing only the first would give away that another promise is waiting.

## 2027-01-08, a second look, at 8bfc3e1

I looked where the review above didn't, and found one more bug, which is small. I saw no wrong
winner or price, no lost data and no leaked secret. The code hasn't changed, so the three bugs above
still stand.

### What I tried
- **Upgrades:** data saved by four earlier versions, each built from its own commit, with mail still
  queued. Every deal, promise and mail came through, and the older promise got its notice. Those
  versions then refused to start on the data, as README.md says.
- **Long lines:** 300 shoppers each promised on all 300 items of one sale. At a real six o'clock each
  got one notice. Moving the truck, disabling, releasing all 300 and a restart after a kill each took
  under a second.
- **Photos:** turned, huge and very thin ones through Chromium, several queued behind one that fails,
  SVG and script, the limit of 1,000, and 200 races between a new photo and a promise.
- **Accounts and the data folder:** inviting a member or a higher rank, joining with an invited
  address, a second server on the same folder, and a saved file that's cut short.
- **The page:** whether its live updates give away a promise, going offline, Back with a question
  open, a slow save during a confirmation, two tabs editing one sale, reloading a half-filled form,
  long names on a phone, and random clicking.
- **Not tried:** `stet deploy docker`, its backup and `stet release --verify`'s check, since this
  copy of Stet lacks the tools for them.

The sofa and the week are as above, and Ann gives buyers 1 day.

### Bug
1. **A promise can be made with no question asked, and no day, price or collect-by day shown.**
   - Input: the truck comes on Tuesday. Bo types $55 for the sofa, which won't get that low. Ann
     moves the truck to Friday, and he clicks "Make a promise" before his page has caught up. To
     keep it behind in a scene, use `tab.set_network(:lost_request(50), only: "live")`.
   - Right: he's refused, or is asked "Promise to pay $55 on Thursday?" like anyone else. NOTES.md
     says that shoppers see the collect-by day before they buy or promise.
   - Seen: the one click makes the promise, and on Thursday the sofa is his. He never saw when he'd
     have to collect it, or that Ann would get his name and email. The page does then show the
     promise, so he can withdraw it. Unlike bug 2 above, no question is open when the truck moves.

### For the owner to decide
I saw each of these too. They're in addition to the list above, and the worst are first.
- **Standing by outlasts the date that the shopper agreed to.** Bo confirms that he'd collect "by
  Friday, Mar 5 at the latest". Ann moves the truck to March 31, which isn't mailed to those who
  stand by. She releases the sofa on March 26, and the first that he hears is that it's his, to
  collect by the next day.
- **One click on "Disable" cancels someone's promises for good.** It asks no question, and the list
  has no search. Enabled again five seconds later, Bo had no mail and nothing in his finds.
- **Nobody is told when an item that they've been warned about is taken down.** Bo gets his notice
  at six, and Ann takes the sofa down at seven. He gets no other mail, and may hire a van for nothing.
- **Staff can't remove a sale's own words.** Ann puts abuse in her sale's name and description,
  which she can do even once it's over. Staff have no way to change or hide those, and its link
  still shows them after she's disabled.
- **A seller can flood a buyer with mail.** Moving the truck back and forth 200 times sent Bo 200
  mails, each with the sale's name, which she chooses. He has no way to stop them.
- **A release can do something other than what its question says.** Ann opens it just before moving
  day ends, and confirms just after. It still says that the sofa "goes back on sale", but it's left
  unsold, for good.
- **"Remove photo" asks no question,** even under a promise, when no photo can be put back.
- **A cut-off promise stops the seller from cutting her price.** Bo promises $50, and the truck
  moves to Wednesday. With less time to sell, Ann can't steepen the drop unless she takes the sofa
  down and lists it again.
- **A buyer keeps seeing the address, and every later change to it.** Bo's only purchase was ticked
  off, and 400 days later his finds had the new address that Ann had saved after that.
- **A photo that fails doesn't say whose it was, or always why.** Each is listed as "photo.jpg". A
  seller's 1,001st is refused with "This site has no room to save that. Please try again later",
  though the limit is her own and waiting won't help.
- **The seller's search doesn't go by what the table shows.** "Wednesday" misses a row that says
  "Goes on Wednesday", and "$1,000" misses one with that price. "2027" finds every row.
