# Grocery Price Book

This is a price book for a careful shopper. You copy a shelf tag in the aisle, and it tells you whether the price is good, whether the package has shrunk, and how many to buy to last until the next sale. It's a web page with no server, written in Stet, and your book is kept only in your browser.

It has six screens:

- **Aisle** judges a shelf tag as you type it, and records what you buy.
- **Pantry** shows what's at home, how long it will last and how much will spoil. Each purchase is a *lot*, which you can also add, correct or remove by hand.
- **Trip** lists what's running out, where to buy it, how many, and the bill at each store.
- **Book** has each item's chart, sales, shrinks and stores, and lets you correct or delete its prices.
- **Basket** charts the cost of your usual items, with the figures in a table, and says how much of it is due to smaller packages.
- **Settings** downloads or restores a backup, which includes your pantry. Its name is like "price-book-2027-03-01.json", or "price-book-sample-2027-03-01.json" for the sample.

## Running it

    stet run --watch     # serves the page at http://127.0.0.1:8080
    stet test            # runs the tests, some of which need Chromium
    stet test --scripts  # also tries the built site without a signal
    stet prove           # proves the claims
    stet release         # writes the site to site/dist

To publish it, serve site/dist at the top of a site, with index.html as the answer to any unknown path.

## From a shelf tag to a count

A first visit opens on a sample book, which is kept apart from your own. Its coffee has shrunk from 12 oz to 10.5 oz, and the advice is "Buy 6", since the next sale is 42 days off. Now try a book of your own. Leave the date alone, and this works on any day.

1. Press "Start my own book".
2. Enter Butter as the item, Alder as the store, 1 lb as the size and 4.50 as the price. The tag shows **$4.50 per lb**, and it's a "First price". Press "Save price".
3. Enter Butter again, at Birch, with the same size and price. Press "Some free", which starts as 3 for the price of 2. Now it's **$3.00 per lb**, the "Lowest yet".
4. Press "Set usage". Say that you use 1 lb every 1 week and that it keeps for 14 days, and press "Save usage". The advice is **"Buy 1"**, for $4.50, because you couldn't finish three in time.
5. Press "Change", and make it keep for 60 days. The advice is now **"Buy 3"**, for $9.00.
6. Press "Record". The Pantry screen shows **3 lb left** and **21 days of supply**, and runs down from there.

This plans for a week, because it takes two sales to learn when the next is due. After that, the count aims for the next sale.

## The rules that must always hold

The calculations are proved for every input, as far as each rule below says. Reading what you type, handing the right facts to each calculation, showing the answer and not crashing are only tested. The known limits, further down, include four bugs that are exceptions to these rules.

**Prices by weight are never compared with prices by volume or count.** An item that's sold in two ways has two histories.
- It's proved that a history has all of the item's prices in its measure and no others, and that every comparison of exact unit prices, every shrink and every cost in the basket stays within one measure. There's no count unless the package, your usage and any packs at home share a measure. Each unit has the right measure and its legal size, except that the US units are rounded up by under 0.002%, and convert to each other exactly.
- It's only tested that each unit's label picks that unit, and that a screen draws from one history at a time.

**An offer's price applies only to the whole multiples that it requires.**
- It's proved that a bill gives the offer on each whole group, charges the single price for the rest, and is never more than buying them singly. An amount in the basket gets the discount once for each whole group that it fills.
- The receipt on the screen is only tested, and so is showing an offer's unit price with the number that it takes.

**You're never told to buy more than you can use before it spoils, or so much that something at home spoils instead.** That holds in the Aisle and on the Trip, even if the next package would be free, and the answer may be none. A lot spoils on its date plus the time that the item keeps, or on any earlier use-by date, and what's left is gone that day. What spoils first is used first, with ties going to the older, so a new package with an early use-by date goes before what's at home. A count is too many just when recording it would leave more to spoil than buying none would. The reason blames the new package if one more would itself spoil, and otherwise what's at home. A week is 7 days, a month 30 and a year 365.
- It's proved that the advised packages alone can be used by any use-by date, and that they and the usable part of what's at home get used up within the time that the item keeps. There's room for a count exactly when the pantry would throw out no more with it than without it, given lots in the order that they spoil. With no use-by date on the tag, the time that the item keeps is the only limit.
- The order of the lots, that the room is as exact beside typed packs, and which one gets the blame are only tested, against a model that lives through every day.

**The count is the fewest that will last through the days that are planned for,** up to 9,999. So it's none if what's at home will last.
- It's proved that the count is only more than that to complete one group of an offer, and only fewer if there's no room for another, and that its reason says which. It's none whenever your typed packs or the usable part of the pantry cover those days, which includes whenever the pantry's days of supply do.
- The words for each reason are only tested.

**A high price never gets a larger count than an ordinary one would, and a good one never gets a smaller.**
- That's proved whenever only the rank differs. "Lowest yet" counts as good, and a "First price" gets the same as an ordinary one. It's also proved that the planned days and the completing of an offer follow their rules below.
- It's only tested that the count uses the rank that you see, and what's said of a high price.

**You're never told that your supply will last longer than the item keeps.**
- That's proved of the pantry, and of any count, including none. A count's days of supply are the whole days that it and what's at home will last, up to that time. Typed packs are said to spoil exactly when they can't all be used in it, whatever the shelf's use-by date.
- The words and the bars that show those are only tested.

**The pantry never counts what's been used up or has spoiled,** however often or seldom you open the page.
- It's proved that spoiled lots drop out as the days pass, that no lot comes back or grows, and that what's left in your usage's measure falls by at least your usage each day until it's gone. A new usage or keeping time only applies from today. The days of supply are the whole days that the lots last if each is used in turn, and you're warned of spoiling exactly when that would leave some unused. The supply is known exactly when the item has a usage and every lot is in its measure.
- It's only tested, against the same model, that no more is taken off than was used or spoiled, and what adding, correcting, removing, buying and Undo do. The amount that will spoil is only tested too, and so is that opening the page saves nothing.

**The Trip lists what's running out, at the best price.**
- Each step is proved. An item is picked out exactly when it's in the pantry and its supply is under 7 days or unknown. The prices to try follow the rule below, and each is ranked as in the Aisle. The lowest bill per unit wins, and a tie goes to the last that was tried.
- Putting the steps together is only tested: that every such item shows, with the best price and the right count or a true reason for having none. So are the grouping, the totals and the alphabetical order.

**An everyday price or offer is never counted as a sale.**
- It's proved that the everyday prices and offers, the sales and the next sale's date follow their rules below. No everyday sighting is judged to be a sale, or begins or ends one. The sales would be the same if you'd never noted it, unless a drop of 10% is measured from it or another run needs it to count as everyday. The Aisle finds the same sales for your newest tag as the Book would once it's saved, and the next sale is expected after the last was seen. A Book card has the expected sale that's nearest to today, in any measure.
- Counting the days to that sale, the Book's filters, and the labels and chart marks are only tested.

**A price is ranked against all of the item's other prices in its measure, up to its day.**
- That's proved, and so is that the numbers of cheaper and dearer prices, and the best before it, go by what the till charges for a full group. It's "Lowest yet" exactly when it beats them all, and good or high by the thirds below.
- The unit price that's shown, the lowest on an item's page and the list of stores' prices are only tested.

**A reported shrink is a smaller package at the same store.**
- It's proved to be over 1% and at most 25% smaller. Finding the shrinks, and the charts, are only tested.

**The basket adds up.**
- It's proved that each usual item is counted once at its own amount, or is listed as having no price in that measure. Its usual cost follows the rule below, and its cost with sales is the lowest of that and the sales and offers of that day and the six before. Each total is the sum of its items'. An item's loss to shrinking is between nothing and its whole cost, and is nothing unless a shrink was found since the chart's start.
- The size of that loss, the percentages and which days are charted are only tested.

**What you type beside a tag is only ever used for that tag.** These *entries* are the packs at home, their size, the use-by date and your own number in "I bought". They last through a correction, a save and a look at another screen. Record and a new day clear all but the date. Record adds the number that you last typed, or else the advised one. A new tag starts with no entries, even for the same item. It begins with a Trip line, "Note a price", "Clear", a change to the item's name other than its capitals, or anything that you type in the form after a save. "Note another" only takes you to the form, so the saved tag stays on show until you type there.
- It's proved that a use-by date is only read as none if the browser says that its field is blank.
- The rest is only tested, against a model, through random corrections, saves, new tags, screens and days. Asking the browser about a date, and stopping the count and the purchase, are only tested too.

**The page never shows an unsaved change to your book without a warning.** The warning is on every screen of that tab, even in the sample, and has a button for a backup. It can't be dismissed, and goes once everything is saved, which each later change tries again. A failed save to the sample itself only gets a notice.
- This is only tested, including by random steps in two tabs.

**A book that can't be read stays downloadable until you agree to discard it.** Each such book gets its own warning on every screen, even in the sample. The first save afterward has to keep a copy of its text. If the browser has no room for that, as with some 25,000 prices, or the text was cut in the middle of an emoji, you're told that the save failed, and it goes through once you've discarded the text.
- It's proved that discarding waits for your yes, and that the only other thing that writes to storage is saving a book.
- It's only tested that a save keeps the text intact, that the warning and its download outlast saves, restores and reloads in every tab, and that a yes discards just the text that you were asked about.

**Changing one thing in the book loses nothing else.**
- It's proved that a backup is only restored, or an item deleted, after your yes. A restore brings all of the backup's items, and deleting an item loses no other. Correcting or deleting a price loses no other price and changes no lot. Correcting a store's capitals changes them throughout the book.
- What each question says, which item or price a button acts on, the Undo of a deleted price, and saving are only tested.

**After one visit, it opens without a signal,** since a release has a service worker.
- This is only tested, by site/test/offline.mjs, which opens each screen and saves a price in Chromium while the server drops or ignores every request. It doesn't cover a new release replacing an old one, or a browser that clears its storage.

The limits on sizes and prices, and that an offer saves something, are checked whenever a form, a backup or the saved book is read.

## How it decides

SPEC.md leaves these open.

### Prices and sales

- **A rank** takes each offer in full. The cheapest third is good and the dearest third is high, with ties counted half on each side.
- **A sale** is a price that you marked as one, an offer, or a price that's at least 10% under half or more of the last three unmarked prices for that package at that store. Those three may be everyday prices. Sightings no more than 10 days apart are one sale.
- **An everyday price or offer** has been noted with the same terms, for the same package at the same store, at most 10 days apart each time, for more than 28 days from first to last. Until then it can count as a sale. The tag that you're typing is a sighting, other notes in between don't break the run, and a size within 1% of the run's last, on an earlier day, is the same package. No sighting in the run is counted, labeled or charted as a sale.
  - The terms of a "Some free" or "Bundle" offer are its own, such as "2 for $9.50", so the price of one may change. An everyday offer counts as an offer for its unit price, its rank, the bill and the basket's cost "With sales and offers".
  - Any other price has to be exactly the same, whether or not you marked it "On sale". It's a usual price for the basket, and your mark shows when you correct it.
- **The next sale** is one median gap after the start of the last, or after its latest sighting if it has outlasted that gap.
- **A shrink** is a size that's new to a store, and from 1% to 25% smaller than the last similar one there. It's withdrawn for good if the larger size is seen there again.
- **A Book card** shows the price that was noted last, the latest shrink in any measure, and the nearest expected sale, whether it's coming or overdue.

### The count

- **There's only a count** for a price that's dated today.
- **The days that are planned for** are those until the next sale. With fewer than two sales, or one that's overdue, they're a week. A "High price" gets a week too, unless the next sale is sooner, and the advice mentions the price just when it shortens the plan.
- **An offer's group is completed** if you need any of it and the tag is a "Good price" or "Lowest yet". At other ranks you have to need at least half of it, or the rest has to cost nothing. It's never completed if that would be too many, or over 9,999, and you're then told to buy no more than you need.
- **What's at home** is the part of your pantry that you can use before it spoils, and you're warned of the rest. Any number in "Packs at home", even 0, overrides the pantry.
- **Typed packs** have a size of their own, which starts as the tag's, changes only when you change it, and is forgotten with their number. There's no count or bill while they're in another measure than the tag, or can't be read. They keep for the item's full time from today, so when the shelf's use-by date is sooner, the last bar is called "Shelf use-by" and not "Keeps".
- **A date can't be read** if it's half typed, doesn't exist, or has a year of other than four digits. As the use-by date, it stops the count and the purchase, and the advice says why. As the tag's own date, it stops the tag from being judged. It stays in its field until you look at another screen. Then the tag's date is its last good one, and a use-by date that's half typed or doesn't exist is blank.

### The pantry and the Trip

- **A purchase** is from 1 to 9,999 packs of today's tag, and the item needn't have a usage. It saves the price, and adds a lot with today's date and any use-by date. Typed packs first replace the item's lots, dated today. Nothing is recorded while the store is blank or an entry can't be read. If the browser can't store a purchase, you're told, and it's left out of the pantry.
- **Lots** are used steadily, and days with nothing at home use nothing. An amount that you enter is what's left today, and correcting it to 0 removes the lot. If a lot has already spoiled when you add it, you're told that it isn't counted. If the device's date goes back past an item's last change, its lots wait for that day to come again.
- **What's left** is an exact fraction, and is only rounded to be shown. After a great many different intervals for one item, a change of usage can round a lot down by under a millionth of a piece, a milligram or a microliter. The advice rounds the usable part up by less than that.
- **An item whose supply is unknown** gets no days and no count from the pantry, and comes last on the Pantry screen. A lot in another measure than your usage isn't used, though it can spoil.
- **An Undo** of a purchase or a removal takes back just that change to the pantry, and keeps the price and any change that you've made since, in any tab. Taking an item out removes its lots and keeps its prices. Deleting an item from the book takes it out too, with no Undo.
- **The Trip tries** these prices in your usage's measure: the stores' latest usual prices, as the basket finds them, with any everyday offer, and the sales and offers of today and the six days before, unless that package was noted at that store on a later day. Each gets the rank and the count that it would as today's tag, with the next sale that the saved prices give. So an earlier day's price ties with its own note, and of two equal bills per unit the later price wins. An item is listed apart if it has no price to try, if even one would spoil, if it will last until its next sale, or if its supply is unknown. Pressing a line opens the Aisle with its item, store and unit, dated today, and leaves the size and the price for you to read off the shelf.

### The basket and the book

- **The basket** holds fixed amounts, and charges for part of a package in proportion. Each item is at the cheapest of the stores' latest usual prices, leaving out any that's over 90 days older than the newest. A usual price is the price of one package, unless that itself was reduced in a sale. If all of an item's prices were, they all count. Its first usual price stands in for earlier days.
- **The loss to shrinking** is what an item would save today if its package had its old size, at the store that gives its cost. It counts that store's shrinks since the chart's start, and any that was first seen elsewhere in that time, before that store had the smaller size.
- **A store's capitals** change throughout the book when you correct a price and retype the same name with other capitals, whatever else you correct with it. A price that's new, moved from another store or brought back by Undo takes the book's spelling.
- **A restore** replaces your whole book, and gives its items new addresses. So a dialog or an Undo that's open in another tab can't change a restored item, and an old bookmark of an item finds nothing.

## Known limits

Stet's pages are experimental, and this one has only been tried in Chromium. It has four known bugs:

- Two pantry Undos that are pressed oldest first can leave food that was never there.
- If the device's date has gone back past an item's last change, a purchase is aged from that later day. It can then spoil sooner than the advice said, or be lost.
- The Undo of a deleted price puts it last among that day's, which can change the sales and the price on a Book card.
- Once a save has failed in one tab and another tab has saved something else, the first can't save until it's reloaded. It keeps its warning, and its backup lacks the other tab's changes.

These follow from the rules, but could cost you:

- **An offer that you can't take can lift the rank.** "$8.99, or 10 for $25" can be "Lowest yet", and get you 7 at $8.99 because 10 would spoil.
- **A shorter keeping time wipes out older lots,** with no warning and no Undo. Entering 2 days when you meant 2 years is enough.
- **Any new offer counts as a sale,** even one that saves 10 cents, and so does a standing "On sale" tag that you note more than 10 days apart, or the start of a lasting cut. Each moves the next sale, and so the count.
- **The Trip can differ from the shelf.** It may quote a sale that's long over if an item has no other prices, or a package that has since shrunk, as the basket may. The Aisle's count can also differ, if typing the tag begins a sale. In a book of little but sales, the usual price is a high one.
- **Noting another size replaces that store's usual price** for the basket and the Trip, though no price has changed.
- **Things that look alike can differ.** A curly apostrophe or a doubled space makes another store or item. At one price, 1 lb ranks as dearer than the 454 g on the same label.
- **A shrink can be missed or imagined.** One from 16 oz to 14.5 oz is missed if 12 oz was noted there in between. A lighter piece of something that's weighed out looks like one, so enter the price of 1 lb or 1 kg.
- **A corrected price can stay in the book** beside the new one, if you retype it after a failed save, or correct it in two tabs at once.
- **A tab that's still open on a release from before the pantry** empties the pantry when it saves, with no warning.

## The code

The program is in site/src, and tests are beside what they test.

- rules/ has the calculations, with no vars or views. The count is in advice.stet, and scales.stet explains how amounts are kept exact. day_order.stet and the files that end in _spec or _proof are only for proofs. Like the tests' models, they state the rules apart from the code, so don't merge them with it.
- state/ has the saved books, today's date and the pantry's Undo.
- aisle/, pantry/, book/ and basket/ have the screens, and parts/ has what they share. In aisle/, tag_on_show.stet holds the tag and all that changes it, and guidance.stet turns it into a count or the reasons for none.

saved/ records the layout of what's stored, so run `stet accept` after changing that.

The page uses Stet's look, data table, icons, file button, dialogs, toasts, tabs, menus, tooltips and comboboxes. The charts are drawn here, since Stet has no part for them. The receipt and the stores' prices are plain lists and not data tables, since they have no headers and nothing to sort. So are an item's lots and the Trip, whose order is fixed. The data table's groups have subtotals, but each of the Trip's lines is one button.
