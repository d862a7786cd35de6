# Find Me a Laptop

This web page helps someone who knows what they do all day, and little about hardware, to choose a laptop. It asks what you run, how you travel and what you'd spend, and turns your answers into needs. Twenty made-up laptops close their lids as they're ruled out. It then recommends up to three, and traces every dollar of upgrade to one of your answers.

If nothing fits, it shows which of your wishes clash, and offers a few specific compromises. If something does fit, it shows what a small compromise would save. There's no server, and your answers stay in your browser.

## Find a laptop

You need Stet and Node 22.15 or later. Run this in the project's folder, and open the address that it prints:

    stet run --watch

1. Under "Programs", choose "Dozens of tabs" and "Programming". Under "Travel", choose "In my bag every day", and under "Battery", choose "A full working day".
2. Open "Results". It recommends the Oakum Tinker 14 at $979, the Aloft Wren 13 at $999 and the Aloft Tern 14 at $1,149. The Wren is $849 plus $150 for more memory, of which $60 is for dozens of tabs and $90 is for programming.
3. Under "Budget", move the slider to $800, and press "Find my laptop". Now nothing fits, because no laptop has 11 hours of battery and weighs 3.5 lb or less at that price. You're offered "Carry 3.6 lb", "Plug in after 9 hours" and "Spend $979".
4. Press "I can live with this" under "Carry 3.6 lb". It recommends the Penny Campus 14 at $679.

To skip the questions, shop as one of the examples on the first screen. "A student" has three ways to pay less, and nothing fits "A filmmaker who wants it all".

Stet's pages are experimental, and this one has only been tried in Chromium. The budget step is a little too wide for a 320 px screen.

## What's proved

The compiler proves these for any answers, any saved compromise and any catalog:

- A recommendation meets every wish that you haven't agreed to relax.
- Its price is exactly the base price plus the listed upgrades. No upgrade is added without a need, and each one's price is split among the answers that call for it.
- If a laptop could be ordered to fit, it's found, at its lowest price.
- Each compromise that's offered when nothing fits brings back a laptop, and gives up no more than it has to.
- An offered saving is true to the dollar.
- A compromise never comes to let down an answer that you hadn't given when you agreed to it.

[The rules](#the-rules) say all that's proved in full, and in which files.

### Where the proofs stop

- They take the tables as given. Those say which questions take several answers, which question each answer belongs to and what it demands, what the system takes, and what each laptop has. They also trust the two lookups that read the tables, `Habit.demand` and `Specs.amount`.
- What each answer demands (habits.stet) and how much each concession hurts (compromises.stet) are our own rough estimates. Nothing checks them against real laptops.
- They can't tell who wrote a saved search. Its answers are taken at their word, and a compromise that passes the review counts as the buyer's choice, as does its mark as a bargain.
- They cover edits to a search, and not putting another in its place, as loading and Undo do.
- They don't rule out a panic, or work that never ends. Any overflow or index that isn't proved safe is checked at run time.

### What's only tested

- Everything that's drawn or put into words is only tested, as are the addresses, and how the page fits a phone or a tablet.
- So is the wiring. Tests check that each control makes the edit that it stands for, and that a card's button agrees to what the card shows, for the answers in view, and leads to the laptops shown there.
- So are saving, two tabs at once, Undo, the review as the page loads or another tab saves, and the notices.
- So is the choice of what to show when there's too much: which clashes, which offers, and which laptops fill the spare places. Their order is only tested too, apart from the cheapest laptop's coming first. The order of the bargains, and which shares are rounded the other way, are compared with slow models.
- Tests check that this catalog's names all differ, that the two lookups read their tables rightly, that no answer demands a price, and that no saved search causes a panic.
- Touch is tested in Chromium's emulation, and not on a real phone. Forced colors are tested on each screen for two example buyers, in Chromium's light theme and its dark one.

## The rules

Where a rule ends with the names of files, it's proved in those files, which are in site/src/rules/ unless a whole path is given. A rule that names none is only tested.

### Answers and wishes

A *wish* is what the answers call for, such as 10 GB of memory.

- Choosing an answer keeps those to other questions. If its question takes one answer, it replaces the earlier one. (answers.stet)
- The wishes cover every answer, and ask for no more than that, so a skipped question adds none. Storage is the system's share plus everything that's stored. Memory is the system's share, plus either the programs that are open together or the hungriest single answer, whichever is more. A game runs alone. (wishes.stet, answers.stet)
- The system takes 4 GB of memory and 60 GB of storage.
- Apart from the budget, a wish is *set* by just those answers that need all of it by themselves, and those that add up to it. So if a game, or a program that runs alone, needs exactly as much memory as the programs that are open together, they all set it. (wishes.stet)
- Wherever the page names several answers, they're in the order of the questions.

### Recommendations

A *compromise* accepts a worse figure for one or more wishes, and each of those is a *concession*. The *needs* are the wishes, with any agreed figures in their place. A concession *lets down* an answer if its figure isn't enough for that answer by itself, counting what the system takes. Programs that each fit alone aren't let down, even if they don't fit together.

- A recommendation meets every wish, unless the buyer agreed to relax that very wish, and then it meets what they agreed to. It's enough for each answer by itself, unless the compromise lets that answer down. (search/recommendations.stet)
- Its price is exactly the base price plus the listed upgrades. An upgrade is only added if the base model falls short of a need, and it's the smallest that will do. No compromise can raise a need. (search/recommendations.stet, concessions.stet)
- An upgrade's weight, such as a larger battery's or a graphics card's, counts against the limit. A larger upgrade never costs or weighs less than a smaller one of the same part. (builds.stet, laptops.stet)
- If a laptop could be ordered to fit, it's found, at its lowest price. So "nothing fits" is never a miss. (completeness.stet, builds.stet)
- Three laptops are recommended, or all that fit if there are fewer. The first is the cheapest way to meet the needs. (picks.stet)
- "Lowest price", "Lightest" and "Longest battery" each go to a laptop that no other that fits can beat. Each laptop is compared with only the upgrades that it needs, so a larger battery that wasn't asked for doesn't count. If the catalog's names all differ, each badge's winner is recommended, and no laptop is recommended twice. (picks.stet)
- If one laptop wins several badges, the cheapest of the rest fill the spare places.
- If a laptop is within the weight or the budget as it comes, and only its upgrades take it over, the catalog adds the figure, as in "Misses on weight (3.6 lb with upgrades)". Once a compromise has relaxed that limit, it goes by the agreed one.

### Receipts

An upgrade's price is split into *shares* among the answers that set its wish. An answer's *exact part* is the price, times what it demands, over what they all demand. It isn't what you'd save by dropping that answer.

- The shares add up to the upgrade's price. Only answers that set the wish have one, and none has two. A share of $0 is left off. (receipts.stet, wishes.stet)
- Each share is its exact part to the nearest $5, with halfway going up, so long as those figures add up to the price. If they fall short, shares are only raised, and if they go over, shares are only lowered. (receipts.stet)
- If they go over or fall short, as few as possible are rounded the other way, starting with the one that rounding moved furthest in that direction. A tie falls to the answer that demands most, and then to the first in the order of the questions. So two answers that demand the same can be shown $5 apart.
- No share is out by $5 or more, and an answer that demands more never has a smaller share than one that demands less. Both of those count a share that's left off as $0. (receipts.stet)
- If an upgrade's price is a multiple of $5, so is each of its shares. (receipts.stet)
- Every upgrade in this catalog has such a price. If one didn't, one of its shares would take the odd dollars. Nothing but a share is ever rounded.
- "What you need" names the answers that set each need, even one whose share is left off. A relaxed need says that it's a compromise instead, and only names its answers as well if a receipt has left one of them off that part's upgrade.

### When nothing fits

A wish is *firm* if the buyer has ticked "I won't budge on" for it. A tick stays on its feature, such as the budget, when the figure changes.

- Only ticking or unticking changes which wishes are firm. (search.stet)
- No laptop meets all the wishes in a *clash*, but one would if any of them were left out. Every clash is found, though at most three are shown. A buyer who's recommended nothing has one to see, unless the catalog is empty. (clashes.stet, search/impasse.stet)
- That buyer is also offered from one to four compromises, unless no laptop meets their firm wishes. So no compromise is too large to offer. (search/impasse.stet, compromises.stet)
- Each offer brings back at least one laptop, leaves the firm wishes alone, and only loosens the others. It gives up no more than it has to, which means that nothing would fit if any one of its figures were tightened. (search/impasse.stet, compromises.stet)

### Bargains

A *bargain* is a compromise that saves money when something already fits. It's on exactly one wish, which may be memory, storage, battery, screen size or weight. Its *limits* are that it misses that wish by at most a fifth of the wished figure, and that a memory bargain never lets down an answer. Its *saving* is the lowest price that meets every wish but the budget, less the lowest price with the bargain.

- A bargain is offered exactly when something meets every wish, nothing is agreed, its wish isn't firm, it keeps to the limits, and it saves $100 or more. Each wish has one at most, which is the one that saves most, at the gentlest figure that gets that price. (bargains.stet, search/savings.stet)
- An offered saving is true to the dollar. Agreeing lowers the cheapest recommendation by exactly that much, and the bargain passes the review. For as long as it goes on passing, its saving is true of the current answers. (proofs/search.stet, search/savings.stet)
- A "won't budge" tick is offered for just the wishes that have a bargain, even one that the tick has hidden. (search/savings.stet)
- Those are the same ticks as when nothing fits, and the heading stays even if they hide every bargain.
- The largest saving comes first, and ties go in the order of the wishes above. Once a bargain is agreed, "You agreed to" gives its saving.

### What a concession warns of

- The answers that a concession lets down are all found, each once, and no others. (concessions.stet)
- If the programs that are open together don't fit in a recommended laptop's memory, the buyer has agreed to less memory, and that concession is found either to let one of them down, or to be too small for their total. (proofs/search.stet, concessions.stet)
- A processor, graphics or memory concession names each answer that it lets down, both on the offer and under "You agreed to".
- If a memory concession lets down some answer, but none of the programs that are open together, and those don't fit in its figure together, it adds a sentence such as "Your programs take 10 GB together, so it will slow down when you're busiest." That counts the system, and an exact fit is a fit. The words follow the current answers, and the compromise stays.

### When a compromise is set aside

A search has one compromise at a time, which may be a bargain. The *review* decides whether it still suits the answers.

- A new search has no compromise, and only agreeing puts one in place. Any other edit keeps it whole or clears it. So it's never trimmed to fit, and never turns into a bargain or out of one. (search.stet)
- Nothing on the page but an offer's or a bargain's card can agree to one. (site/src/app.stet)
- A change of answers sets it aside exactly when it lets down a new answer, or fails the review. The answers stay. So whatever edits follow, it only lets down answers that were already chosen when the buyer agreed to it. An answer that's dropped and chosen again counts as new. (search/agreement.stet, search.stet)
- One that was agreed because nothing fitted passes the review exactly when the wishes that it loosens are unchanged, a laptop fits with it, and it gives up no more than it has to. (search/agreement.stet, compromises.stet)
- A bargain passes exactly when its wish is unchanged, it keeps to the limits, a laptop fits with it, something would fit without it at some price, it still saves something, and no gentler figure would get the same price. So it stays if its saving drops under $100, or if the budget drops so that nothing would fit without it. (search/agreement.stet, bargains.stet)
- A saved compromise gets the same review, and counts as agreed for all the answers that are saved with it. It's only a bargain if it's marked as one.
- If another tab has changed the answers unseen, a pressed card still counts as what it showed, a bargain or not, and is reviewed as such against the new answers. Any answer that this tab hadn't heard of counts as new.
- The buyer gets a notice whenever a compromise is set aside, with no Undo. If the same offer is made again, they may agree to it, and then it stays.

### Saving and Undo

- The answers, the compromise and the ticks are saved in the browser. A saved search that can't be read starts afresh, with no notice. If one has two answers to a question that takes one, the later one stays.
- An example and Start over each replace the search. Undo brings back the buyer's own answers, compromise and ticks, even after several of those in a row.
- Undo is on offer until it's dismissed, the page is reloaded, an answer changes or another tab saves. Agreeing to a compromise, "Choose differently" and the ticks leave it on offer.

### Addresses, touch and colors

- The page opens at /index.html just as it does at /. Any other address where it's served says "There's nothing at this address.", and links to the first question. The saved search is kept.
- A swipe that scrolls the page changes nothing, even if it starts on the budget's slider. A finger sets the budget by dragging sideways, from the thumb or the track. A tap on the bare track does nothing, though a click of the mouse there sets it.
- With forced colors, the words, bars and blocks can all be seen. The budget's chart draws a base price solid and its upgrades hollow, and the current step has the theme's highlight.

## Working on the code

    stet prove          # proves the claims
    stet test --scripts # runs the tests, a few of which need Chromium
    stet release        # writes the page to site/dist, to be served at the top of a site

The program is in site/src/.

- rules/ has the rules, with no vars or views. Start at its search.stet, whose parts are in rules/search/. The longer lemmas are in rules/proofs/.
- state.stet keeps the search, and views/ draws it. wording.stet and concession_wording.stet put its figures into words.
- Most tests sit beside the file that they test. Those that span the page are in journeys.tests, which has the example above, and in setting_aside.tests and undo.tests. The page tests share their steps through visits.tests, and their saved searches through saves.tests.

At the project's top, test/forced_colors.mjs reads Chromium's pixels, since Stet's page tests can't turn forced colors on.

The page uses Stet's look, icons, toasts and data table. It leaves out the dialog widget, since Start over can be undone and so needn't ask first. It also leaves out the tabs widget, since the steps are links, each with its own address, and the range slider, which has two thumbs where the budget needs one.
