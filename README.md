# Grocery Price Book

A shopper's record of shelf prices. It exposes shrinking packages, learns how often things go on sale, and says how many to buy today. It's a web page with no server, written in Stet. Stet's pages are experimental, and this one has only been tried in Chromium.

- **Aisle:** copy a shelf tag, with any offer. As you type, you get the unit price, its rank in the item's history, and a warning if the package has shrunk. Say once how fast you use the item and how long it keeps, and you're also told how many to buy and what they'll cost. A high price gets a week's worth, and a good offer gets whole groups. "I bought" saves the price and puts the packs in your pantry.
- **Pantry:** see each item's lots, what's left, the days of supply and how much will spoil. It runs itself down at your usage. You can add, correct or remove a lot, or take an item out.
- **Trip:** see what has under 7 days of supply, where to buy it, how many, and the bill at each store.
- **Book:** see each item's chart, sales, shrinks and stores, and correct or delete its prices.
- **Basket:** choose your usual items to chart their cost, and see how much of it is down to smaller packages. The chart's figures are in a table below it.
- **Settings:** download or restore a backup, which has your pantry too. The book is kept only in your browser. Your backup is named like "price-book-2027-03-01.json", and the sample's like "price-book-sample-2027-03-01.json".

A first visit opens on a sample book, which is kept apart from your own. Press "Start my own book" to begin.

    stet run --watch     # serves the page for development
    stet test            # runs the tests, a few of which need Chromium
    stet test --scripts  # also tries the built site without a signal, in Chromium
    stet prove           # proves the claims
    stet release         # writes the site to site/dist

Serve site/dist at the top of a site, with index.html as the answer to any unknown path. A release has a service worker, so that it can open without a signal.

## The rules that it keeps

The proofs cover the calculations. Reading what you type, handing the right facts to each calculation, showing its answer and not crashing are only tested. Four of the bugs in REVIEWS.md remain, numbers 2, 5, 6 and 9, and each is named below.

**Prices by weight are never compared with prices by volume or count.** An item that's sold in two ways has two histories.
- Proved: each history has all of the item's prices in its own measure, and none in another. Every comparison of exact unit prices, every shrink and every cost in the basket stays within one measure. There's no advice unless the package, your usage and any packs at home are all in one measure. Each unit has the right measure and its legal size, except that the US units are rounded up by under 0.002%. Those convert to each other exactly.
- Only tested: that each unit's label picks that unit, and that each screen draws from one history at a time.

**An offer's price applies only to the whole multiples that it requires.**
- Proved: the bill for any number of packages gives the offer on each whole group, and charges the single price for the rest. It's never more than buying them singly. The cost of an amount in the basket gets the discount once for each whole group that it fills.
- Only tested: the receipt on the screen, and that an offer's unit price is shown with the number that it takes.

**The pantry never counts what's been used up or has spoiled,** however often or seldom you open the page.
- Proved: as the days pass, spoiled lots drop out, and no lot comes back or grows. What's left in your usage's measure falls by at least your usage each day, until it's gone. A new usage or keeping time only applies from today.
- Proved: the days of supply are the whole days that the lots last, if each in turn is used until it's finished or spoils. You're warned of spoiling exactly when that would leave some unused. The supply is known exactly when the item has a usage and every lot is in its measure.
- Only tested, against a model that lives through every day: the order of the lots, that no more is taken off than was used or spoiled, and what adding, correcting, removing, buying and Undo do. Also only tested are that opening the page saves nothing, the amount that will spoil, and what the screens show.
- Known bugs: two Undos that are pressed oldest first can leave food in the pantry that was never there (2). If the device's date has gone back past an item's last change, a purchase is aged from that later day, so it can spoil sooner than the advice said, or be lost (5).

**You're never told to buy more than you can use before it spoils, or so much that something at home spoils instead,** in the Aisle or on the list for the trip. That holds even if the next package would be free or complete a good offer, and the answer may be none.
- Proved: if you're told to buy any, they alone can be used by any use-by date. They and the packs at home, each at its own size, get used up within the time that the item keeps. Of the pantry, that counts the part that you can use before it spoils. A week is 7 days, a month 30 and a year 365.
- Proved: the Aisle finds room for a count exactly when the pantry would throw out no more with it than without it, given lots that are in the order that they spoil. With no use-by date on the tag, the only limit is the time that the item keeps.
- Proved: the count is the fewest that will last through the days that are planned for, up to 9,999. It's only more to complete one group of an offer, by the rule below. It's only fewer if there's no room for another. The reason that's given says which of these it is.
- Proved: the days of supply are the whole days that what you buy and what's at home will last, up to the time that the item keeps.
- Only tested, against a model that lives through every day: the order of the lots, that the room is as exact beside typed packs, and that the reason blames the right one of the new package and what's at home. The words for each reason are only tested too.

**A high price never gets a larger count than an ordinary one would, and a good one never gets a smaller.** An offer is ranked at the price of a whole group, even if you're told to buy too few to get it.
- Proved: that holds when only the rank differs, whatever the tag, usage, next sale and stock at home. "Lowest yet" counts as good. A "First price" gets the same as an ordinary one. The days that are planned for follow the rule below. At a good price the count is in whole groups, unless the rest of the last would spoil or make over 9,999.
- Only tested: that the count uses the rank that you see, and the words about a high price.

**You're never told to buy any when what's at home will last through the days that are planned for.**
- Proved: the count is none whenever the typed packs, or the usable part of the pantry, cover your usage for those days. That includes whenever the pantry's days of supply are at least that many.

**The list for the trip has what's running out, at the best price.**
- Proved, one step at a time: an item is picked out exactly when it's in the pantry and its supply is under 7 days or unknown. The prices to try are those that the rule below gives. A tag is ranked as in the Aisle. The choice is the one with the lowest bill per unit, and of a tie, the last that was tried.
- Only tested: putting those steps together. That includes that every such item shows, that it's only listed apart for a true reason, and that its line has the best price and the right count. The grouping, the totals and the alphabetical order are only tested too.

**You're never told that your supply will last longer than the item keeps.**
- Proved: that holds of the days of supply for any count, including none, and of the pantry's. Typed packs are said to spoil exactly when they can't all be used in that time, whatever the shelf's use-by date.
- Only tested: the words and the bars that show those.

**An everyday price or offer is never counted as a sale.** So an everyday offer never changes when the next sale is expected. But it only becomes one once you've noted it for over 28 days, at most 10 days apart, and until then it counts as a sale.
- Proved: the everyday prices and offers, the sales and the next sale's date are just what the rules below say. No everyday sighting is judged to be a sale, in the book or beside the tag that you're typing, and none begins or ends one.
- Proved: the sales and the next sale would be the same if you'd never noted an everyday price or offer. There are two exceptions: when a drop of 10% is measured from it, and when another run needs its sightings to count as everyday.
- Proved: the Aisle finds the same sales for your newest tag as the Book would with that tag saved. The next sale is expected after the last one was seen.
- Proved: if an item is sold in several measures, its Book card has the expected sale that's nearest to today.
- Only tested: counting the days to that sale, the Book's filters, and each screen's labels and chart marks.

**A price is ranked against the right ones.**
- Proved: those are all of the item's other prices in that measure, up to that day, and no others. The numbers that are cheaper and dearer, and the best before it, go by what the till charges for a full group. It's "Lowest yet" exactly when it beats them all, and good or high by the thirds below.
- Only tested: the unit price that's shown, the lowest on an item's page, and the list of stores' prices.

**The basket adds up.**
- Proved: each of your usual items is counted once, at its own amount, or else is listed as having no price in that measure. Its usual cost follows the rule below. Its cost with sales is the lowest of that and the sales and offers of that day and the six before. Each total is the sum of its items'. An item's loss to shrinking is between nothing and its whole cost, and is nothing unless a shrink was found since the chart's start.
- Only tested: the size of that loss, the percentages, and which days are charted.

**The page never shows an unsaved change to your book without a warning.** The warning is on every screen of that tab, in the sample too, and has a button for a backup. It can't be dismissed, and goes once everything is saved. The next change tries again. Changes to the sample itself only get a notice.
- Only tested: that includes random steps in two tabs, after each of which a tab has to warn exactly when its book isn't the stored one.
- Known bug (9): once a save has failed in one tab and another tab has saved something else, the first can't save until it's reloaded. It keeps its warning, and its backup lacks the other tab's changes.

**Record adds just the number that you last typed for this tag, or else the advised one,** and never uses another tag's entries.
- Proved: a use-by date is only read as none if the browser says that its field is blank. Asking the browser, and stopping the count and the purchase, are only tested.
- Only tested, against a model, through random corrections, saves, new tags, screens and days: what each field holds, and the lot that Record adds.

**A book that can't be read stays downloadable until you agree to discard it.**
- Proved: discarding its text waits until you've answered yes to a question. The only other thing that writes to storage is saving a book.
- Only tested: that saving a book doesn't lose or change that text, that the warning and its download outlast saves, restores and reloads in every tab, and that a yes discards just the text that you were asked about.

**After one visit, it opens without a signal.** That's only tested, by site/test/offline.mjs, which `stet release --scripts` runs on the release itself. It restarts Chromium with a server that drops every request, opens each screen and saves a price. It then finds that price again with a server that never answers. It doesn't cover a new release replacing an old one, or a browser that clears its storage.

**A reported shrink is a smaller package at the same store.**
- Proved: it's over 1% and at most 25% smaller.
- Only tested: finding the shrinks, and the charts.

**Changing one thing in the book loses nothing else.**
- Proved: a backup is only restored, or an item deleted, after you've answered yes to a question. A restore brings all of the backup's items.
- Proved: deleting an item loses no other. Correcting or deleting a price loses no other price, and leaves the lots alone. Correcting a store's capitals changes them throughout the book.
- Only tested: what the question says, which item or price a button acts on, the Undo of a deleted price, and saving.
- Known bug (6): the Undo of a deleted price puts it last among that day's, which can change the sales and the price on a Book card.

The limits on sizes and prices, and that an offer saves something, are checked whenever a form, a backup or the saved book is read.

## How it decides

The brief leaves these open.

- **A rank** is among the item's other prices up to that day, with each offer taken in full. The cheapest third is good and the dearest third is high, with ties counted half on each side. The count follows the rank even in a book that has little but sales, where the usual price is a high one.
- **A sale** is a price that you marked as one, an offer, or a price that's at least 10% under half or more of the last three unmarked prices for that package at that store, unless it's an everyday price or offer. Sightings no more than 10 days apart are one sale.
- **An everyday offer** is a "Some free" or "Bundle" offer that's been noted with the same terms, for the same package at the same store, at most 10 days apart each time, for more than 28 days from first to last. The tag that you're typing counts as a sighting. The terms are the offer's own, such as "2 for $9.50", so the price of one may change, and a size within 1% of the run's last, on an earlier day, is the same package. Other notes in between don't break a run. No sighting in such a run is counted, labeled or charted as a sale. It's still an offer for its unit price, its rank, the bill and the basket, where it lowers the cost "With sales and offers". An offer that's noted less often can't be told from a string of sales, and is counted as those.
- **An everyday price** is a price with no "Some free" or "Bundle" offer that has had such a run, at exactly the same price. Sightings count whether or not you marked them "On sale". None of them is counted, labeled or charted as a sale, and each is a usual price for the basket. Your mark is kept, and shows when you correct the price. Unmarked sightings are still what a later drop of 10% is measured from. A price that's noted more than 10 days apart never becomes an everyday one, so a standing "On sale" tag that you note every other week is a string of sales, and the start of a lasting cut is a sale.
- **The next sale** is one median gap after the start of the last, or after its latest sighting if it has outlasted that gap.
- **The days that are planned for** are those until the next sale. With fewer than two sales, or one that's overdue, they're a week. A "High price" gets a week too, unless the next sale is sooner. The advice says that the price is high just when that shortens the plan, so when the sale is over 7 days off.
- **A Book card** shows the price that was noted last. If the item is sold in several measures, it has the latest shrink in any of them, and the expected sale that's nearest to today, whether coming or overdue.
- **An offer's group is completed** if you need any of it and the tag is a "Good price" or "Lowest yet". At the other ranks, you have to need at least half of it, or the rest has to cost nothing. At any rank, it isn't completed if any would spoil or that makes over 9,999, and you're then told to buy no more than you need. An offer that saves nothing is refused.
- **Advice** is only for a price that's dated today. While "Packs at home" is blank, it counts the part of your pantry that you can use before it spoils, and warns of the rest. A typed number, even 0, overrides the pantry. A month is 30 days.
- **A count is too many** just when recording it would leave more to spoil, of the new packs or of what's at home, than buying none would. What spoils first is used first, so a package with an early use-by date goes before older ones that keep longer. The reason blames the new package if one more would itself spoil, and otherwise what's at home.
- **A date that can't be read** is one that's half typed, doesn't exist, or has a year of other than four digits. While it's the use-by date, there's no count and no purchase, and the advice says why. While it's the tag's own date, the tag isn't judged. It stays in its field to be corrected, except after a look at another screen. The tag's date is then its last good one, and a use-by date that's half typed or doesn't exist is blank, since a browser can't put those back.
- **What you type beside a tag** belongs to that tag: the packs at home, their size, the use-by date and your own number in "I bought". They last through any correction, a save and a look at another screen. Record and a new day clear all but the date.
- **A new tag** starts without those, even for the same item. It begins with a Trip line, "Note a price", "Clear", a change to the item's name other than its capitals, or anything that you type in the form after a save. "Note another" takes you to the form, and the saved tag stays on show with its entries until you type there.
- **Typed packs at home** have a size of their own. It starts as the tag's when you enter their number, and after that only you change it. It's forgotten with the number. There's no count and no bill while they're in another measure than the tag, or their number or size can't be read. They're taken to keep for the item's full time from today. The use-by date is the shelf package's and doesn't shorten that, so when it comes sooner, the last bar is called "Shelf use-by" and not "Keeps".
- **A purchase** is from 1 to 9,999 packs of today's tag. It saves the price, and adds a lot with today's date and any use-by date. Typed packs at home first replace the item's lots, dated today. Undo puts the pantry back and keeps the price. The number follows the advice until you type your own, and an item needn't have a usage to be bought. Nothing is recorded while the store is blank, or the packs at home or the use-by date can't be read. If the browser can't store a purchase, you're told, and it's left out of the pantry.
- **An Undo** of a purchase or a removal takes back just that change, and keeps any that you've made since, in any tab. Taking an item out removes its lots and keeps its prices, and correcting a lot to 0 removes it. Deleting an item from the book takes it out too, with no Undo.
- **Lots** are used steadily at your usage, the one that spoils first going first, with ties to the older. Days with nothing at home use nothing. A lot spoils on its date plus the time that the item keeps, or on any earlier use-by date, and on that day what's left is gone. A change of usage or keeping time applies from today, and nothing that's gone comes back. An amount that you enter is what's left today. Correcting or deleting a price never changes a lot. A lot that has already spoiled when you add it isn't counted, and you're told. If the device's date goes back past an item's last change, its lots wait for that day to come again.
- **What's left** is kept as an exact fraction, and only rounded to be shown. After a great many different intervals for one item, a change of usage can round a lot down by under a millionth of a piece, a milligram or a microliter. The advice rounds the usable part up by less than that.
- **An item's supply is unknown** while it has no usage, or has a lot in another measure. That lot isn't used, though it can spoil, and the pantry gives the item no days and no count. Such items come last on the Pantry screen.
- **The list for the trip** tries the prices in your usage's measure. Those are the stores' latest usual prices, as the basket finds them, with any everyday offer, and the sales and offers of today and the six days before, unless that package was noted at that store on a later day. Each is ranked as the Aisle would rank that tag at that store today, so a price from an earlier day ties with its own note. It gets the Aisle's count for that rank, with the next sale that the saved prices give. The lowest bill per unit bought wins, and a tie goes to the latest price. An item is listed apart if it has no price to try, if even one would spoil, if it will last until its next sale, or if its supply is unknown. Pressing a line opens the Aisle with its item, store and unit, dated today, and you still read the size and the price off the shelf.
- **A shrink** is a size that's new to a store and from 1% to 25% smaller than the last similar one there. It's withdrawn if the larger size is seen there again. The rule would rather miss a shrink than accuse a store wrongly: 16 oz to 14.5 oz is missed if a 12 oz package was noted there in between, and one leftover 16 oz package withdraws a shrink for good. There's no way to mark goods that are weighed out, so enter the price of 1 lb or 1 kg, or a lighter piece will look like a shrink.
- **A store's capitals** change throughout the book when you correct a price and retype the same name with other capitals, whatever else you correct with it. A new price, one that's moved from another store and one that's brought back by Undo all take the book's spelling.
- **A restore** replaces your whole book, and gives its items new addresses. So a dialog or an Undo that's still open on an item in another tab can't change a restored item, and an old bookmark of an item's page finds nothing.
- **An unreadable book** gets a warning on every screen, in the sample too, and each further one gets its own. The first save afterward has to keep a copy of its text. If the browser has no room for that, as with some 25,000 prices, or the text was cut in the middle of an emoji, you're told that the save failed. It goes through once you've discarded the text, which you can download first.
- **The basket** holds fixed amounts, and charges for part of a package in proportion. Each item is at the cheapest of the stores' latest usual prices, leaving out any that's over 90 days older than the newest. A usual price is the price of one package, unless that itself was reduced in a sale. If all of an item's prices were, they all count. An item's first usual price stands in for earlier days.
- **The loss to shrinking** is what an item would save today if its package still had its old size, at the store that gives its cost. It counts that store's shrinks since the chart's start, and any that was first seen elsewhere in that time, before that store had the smaller size.

## The code

In site/src, rules/ has the rules, with no vars or views. state/ has the saved books, today's date and the pantry's Undo, aisle/, pantry/, book/ and basket/ have the screens, and parts/ has what they share. Tests are beside what they test. In rules/, day_order.stet and the files that end in _spec or _proof are only for proofs. They state the rules apart from the code, so don't merge them with it. saved/ records the layout of what's stored, so run `stet accept` after changing that.

The page uses Stet's look, data table, icons, file button, dialogs, toasts, tabs, menus, tooltips and comboboxes. The charts are drawn here, since Stet has no part for them. The receipt and the few stores' prices are plain lists and not data tables, since they have no headers and nothing to sort. So are an item's lots and the list for the trip, whose order is fixed. The data table's groups have subtotals, but each of the trip's lines is one button.
