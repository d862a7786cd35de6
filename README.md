# Find Me a Laptop

A web page, with no server, that turns everyday habits into hardware needs. Tell it what you run, what's open at once, how you travel and what you'd spend. Twenty made-up laptops close their lids as they're ruled out, and up to three are recommended, with every dollar of upgrade traced to one of your answers.

If nothing fits, it shows which wishes clash and offers up to four specific compromises, such as "Carry 3.7 lb". Tick the wishes that you won't budge on, and it finds others. To see that at once, choose "A filmmaker who wants it all" on the first screen.

If something does fit, it shows what a small compromise would save. Choose "A student" to see three such bargains.

It's written in Stet, whose pages are experimental. It needs Node 22.15 or later to build, and has only been tried in Chromium.

    stet run --watch    # serves the page, and prints its address
    stet prove          # proves the claims
    stet test --scripts # runs the tests, a few of which need Chromium
    stet release        # writes it to site/dist, to be served at the top of a site

## What's proved

These rules hold for any answers, any saved compromise and any catalog, within the limits under "Where the proofs stop". The files are in site/src/rules/.

- A *wish* is what the answers call for, such as 10 GB of memory. It's *firm* if the buyer has ticked "I won't budge on" for it.
- A *compromise* accepts a worse figure for one or more wishes, and each of those is a *concession*. The *needs* are the wishes, with any agreed figures in their place.
- A concession *lets down* an answer if its figure isn't enough for that answer by itself, counting what the system takes. Programs that each fit alone aren't let down, even if they don't fit together.
- The *review* decides whether an agreed compromise still suits the answers. One that fails is set aside.

| Answers and recommendations | Where |
|-|-|
| The wishes cover every answer, all that's stored, and the programs that are open together. They ask for no more than that. | wishes.stet, answers.stet |
| Apart from the budget, the answers that set a wish are just those that need all of it by themselves, and those that add up to it: all that's stored, or the programs that are open together. So a tie leaves nobody out. | wishes.stet |
| Choosing an answer keeps those to other questions. If its question takes one answer, it replaces the earlier one. | answers.stet |
| A recommendation meets every wish, unless the buyer agreed to relax that very wish, and then it meets what they agreed to. | search.stet |
| A recommendation is enough for each answer by itself, unless the compromise lets that answer down. | search.stet |
| The price is exactly the base price plus the listed upgrades. | search.stet |
| An upgrade is only added if the base model falls short of a need, and it's the smallest that will do. No compromise can raise a need. | search.stet, compromises.stet |
| If a laptop could be ordered to fit, it's found, at its lowest price. So "nothing fits" is never a miss. | completeness.stet, builds.stet |
| Three laptops are recommended, or all that fit if there are fewer. The first is the cheapest way to meet the needs. | picks.stet |
| "Lowest price", "Lightest" and "Longest battery" each go to a laptop that no other that fits can beat. Each laptop is compared with only the upgrades that it needs, so a larger battery that wasn't asked for doesn't count. | picks.stet |
| If the catalog's names all differ, no laptop is recommended twice, and each of those three badges has its winner among the recommendations. | picks.stet |

| Receipts (see "Shares" below) | Where |
|-|-|
| An upgrade's shares add up to its price, and none is $0. Only answers that set the wish have one, and none has two. | receipts.stet, wishes.stet |
| No share is out by $5 or more from its exact part. An answer that demands more never has a smaller share than one that demands less. Both count a share that's left off as $0. | receipts.stet |
| Each share is its exact part to the nearest $5, with halfway going up, but only if those figures add up to the price. If they fall short, shares are only raised, and if they go over, only lowered. | receipts.stet |
| If an upgrade's price is a multiple of $5, so is each of its shares. | receipts.stet |

| Clashes and compromises | Where |
|-|-|
| No laptop meets all the wishes in a clash, but one would if any of them were left out. | clashes.stet |
| Every clash is found, though at most three are shown. A buyer who's recommended nothing has one to see, unless the catalog is empty. | clashes.stet, search.stet |
| That buyer is also offered a compromise, unless no laptop meets their firm wishes. | search.stet |
| Each such offer brings back at least one laptop, leaves the firm wishes alone, and only loosens the others. It gives up no more than it has to: tighten any one of its figures, and nothing fits. | search.stet, compromises.stet |
| The answers that a concession lets down are all found, each once, and no others. | compromises.stet |
| If the programs that are open together don't fit in a recommended laptop's memory, the buyer has agreed to less memory, and that concession is found either to let one of them down, or to be too small for their total. Putting that into words is only tested. | search.stet, compromises.stet |
| A new search has no compromise, and only agreeing puts one in place. Any other edit keeps it whole or clears it. Only ticking or unticking changes which wishes are firm. | search.stet |
| Whatever edits follow, a compromise only lets down answers that were already chosen when the buyer agreed to it. | search.stet |
| A change of answers sets a compromise aside exactly when it lets down a new answer, or fails the review. The answers stay. | search.stet |
| A compromise that isn't a bargain passes the review exactly when the wishes that it loosens are unchanged, a laptop fits with it, and it gives up no more than it has to. | search.stet |

| Bargains (see "Bargains" below) | Where |
|-|-|
| A bargain is only offered when something meets every wish and nothing is agreed. It's on a wish that isn't firm, keeps to a bargain's limits, and saves $100 or more. No wish has two. | bargains.stet, search.stet |
| An offered saving is true to the dollar: agreeing lowers the cheapest recommendation by exactly that much, and the bargain passes the review. No figure nearer the wish gets that price. | bargains.stet, search.stet |
| No bargain is missed: if the rules allow one for a wish that isn't firm, it's offered, and no other figure that they allow saves more. A tick is offered for just the wishes that have a bargain. | bargains.stet, search.stet |
| A bargain passes the review exactly when its wish is unchanged, it keeps to the limits, a laptop fits with it, it still saves something, and no figure nearer the wish gets its price. Its saving is then true of the current answers. | bargains.stet, search.stet |

The compiler also checks that nothing on the page but an offer's or a bargain's card can agree to a compromise (site/src/app.stet). A laptop's type rules out a larger upgrade that costs or weighs less than a smaller one of the same part.

## Where the proofs stop

- They take the tables as given: which questions take several answers, which question each habit answers and what it demands, what the system takes, what each laptop has, and the two lookups that read them (`Habit.demand` and `Specs.amount`).
- They can't tell who wrote a saved search. Its answers are taken at their word, and a compromise that passes the review counts as the buyer's choice, as does its mark as a bargain.
- They cover edits to a search, and not putting another in its place, as loading and Undo do.
- They don't rule out a panic, or work that never ends. Any overflow or index that isn't proved safe is checked at run time.

## What's only tested

- That the page's controls make the edits that they stand for.
- That the page reviews the compromise as it loads and when another tab saves, and gives notice when one is set aside.
- That it keeps a saved search to one answer for each question that takes one.
- That an offer's button agrees to the offer on its card, for the answers in view, and leads to the laptops shown there, and that Undo brings back the buyer's own search.
- That a bargain's button agrees to it as a bargain and an offer's doesn't, and the order of the bargains, which is compared with a slow model.
- Which shares are rounded the other way when the nearest figures don't add up, which is compared with a slow model, and that shares are listed in the order of the questions.
- That a concession's words name the answers that it lets down, in the order of the questions, and say when the open programs will slow it down.
- Which clashes and compromises are shown when there are too many, which laptops fill the spare places, and the order of them all, apart from the cheapest laptop.
- That this catalog's names all differ, that the two lookups read their tables rightly, that no habit demands a price, and that no saved search causes a panic.
- That a scroll changes nothing, and that a finger can still drag the slider. That's with Chromium's emulated touch, and not on a real phone.
- That the words, bars and blocks on each screen can be seen with forced colors, for two example buyers, in Chromium's light theme and its dark one (test/forced_colors.mjs).
- Everything that's drawn, along with the page's addresses, saving, two tabs at once, the catalog's verdicts, and fitting a phone or a tablet.

What each habit demands (habits.stet) and how much each concession hurts (compromises.stet) are our own rough estimates. Nothing checks them against real laptops.

## Shares

- If a game, or a program that runs alone, needs exactly as much memory as the programs that are open together, they all set the need. They're named in the order of the questions.
- An upgrade's price is split among the answers that set the need. An answer's *exact part* is the price, times what it demands, over what they all demand. It isn't what you'd save by dropping that answer.
- Its *share* is that part to the nearest $5, and halfway goes up. A share of $0 is left off the receipt, though its answer is still named under "What you need". No other figure is rounded.
- Under "What you need", a relaxed need says that it's a compromise, in place of naming its answers. It names them as well if a receipt has left one of them off that part's upgrade.
- The shares always add up to the upgrade's price. If rounding leaves them over or under it, as few as possible are rounded the other way, starting with the one that rounding moved furthest in that direction. A tie falls to the answer that demands most, and then to the first in the order of the questions. So two answers that demand the same can be shown $5 apart.
- Every upgrade in this catalog costs a multiple of $5. If one didn't, one of its shares would take the odd dollars.

## Bargains

- A *bargain* is a compromise on exactly one wish: memory, storage, battery, screen size or weight. Its figure misses the wish by at most a fifth of the wished figure, and a memory bargain never lets down an answer.
- Its *saving* is the lowest price that meets every wish but the budget, less the lowest price with the bargain.
- Each wish has one at most: the one that saves most, at the gentlest figure that gets that price. It's offered if it saves $100 or more, some laptop meets every wish, and nothing is agreed. The largest saving comes first, and ties go in the order of the wishes above.
- Each wish that has a bargain has a "won't budge" tick, the same one as when nothing fits. A tick hides that bargain, and the heading and the ticks stay.
- Once agreed, a bargain is the search's one compromise, and "You agreed to" gives its saving for the current answers. It stays if that drops under $100, or if the budget drops so that nothing would fit without it.
- It's set aside whole, with a notice, exactly when its wish changes, it lets down a newly chosen answer, no laptop fits with it, it saves nothing, nothing would fit without it at any price, or a gentler figure would get the same lowest price. So is a saved one that breaks the limits on which wish may give, and how far.
- A compromise that was agreed because nothing fitted never turns into a bargain, nor a bargain into one of those. A saved compromise is only a bargain if it's marked as one.
- If another tab has changed the answers unseen, a pressed card still counts as what it showed, a bargain or not, and is reviewed by those rules. A bargain that stays gives its saving for the new answers.

## Choices that the brief left open

- Memory is 4 GB for the system, plus either the programs that are open together or the hungriest single one, whichever is more. A game runs alone. Storage is 60 GB plus everything.
- Larger batteries and graphics cards add weight, which counts against the limit.
- The cheapest, the lightest and the longest lasting are recommended. If one laptop is several of those, the cheapest of the rest fill in.
- There's one compromise at a time, though it may touch several wishes. One that was agreed because nothing fitted is set aside, with a notice, if it lets down a newly chosen answer, if a wish that it relaxed changes, if it's no longer enough, or if it now gives up more than it has to. It's never trimmed to fit, since the buyer didn't choose the trimmed one. A saved compromise gets the same review, and counts as agreed for all the answers that are saved with it.
- An answer that's dropped and chosen again counts as new. So does one from another tab that this tab hadn't heard of when the offer was pressed.
- A compromise that's set aside has no Undo. If the same offer is made again, the buyer may agree to it, and then it stays.
- When nothing fits, no compromise is too large to offer. Instead, a processor, graphics or memory concession names each answer that it lets down, in the order of the questions, both on the offer and under "You agreed to".
- If a memory concession lets down some answer, but none of the programs that are open together, and those don't fit in its figure together, it adds: "Your programs take 10 GB together, so it will slow down when you're busiest." That counts the system, and an exact fit is a fit. The words follow the current answers, and the compromise stays.
- An example and Start over each replace the search. Undo brings back the buyer's own answers, compromise and ticks, even after several of them in a row. It's on offer until it's dismissed, the page is reloaded, an answer changes or another tab saves. Agreeing to a compromise, "Choose differently" and the "won't budge" ticks leave it on offer.
- A saved search that can't be read starts afresh, with no notice. If one has two answers to a question that takes one, the later one stays.
- The page opens at /index.html just as it does at /. Any other address where it's served says "There's nothing at this address.", and links to the first question. The saved search is kept.
- A swipe that scrolls the page changes nothing, even if it starts on the budget's slider. A finger sets the budget by dragging sideways, from the thumb or the track. A tap on the bare track does nothing, though a click of the mouse there sets it.
- With forced colors, the budget's chart draws a base price solid and its upgrades hollow, and the current step has the theme's highlight.
- A skipped question adds no need. The answers, the compromise and the "won't budge" ticks are saved in the browser. A tick stays on its feature, such as the budget, when the figure changes.
- If a laptop is within the weight or the budget as it comes, and only its upgrades take it over, the catalog adds the figure: "Misses on weight (3.6 lb with upgrades)". Once a compromise has relaxed that limit, it goes by the agreed one.

## The code

site/src/rules/ has the rules, with no vars or views, and its proofs/ has the longer lemmas. site/src/state.stet keeps the search, and site/src/views/ draws it. test/ has a script for forced colors, which Stet's page tests can't turn on.

The page uses Stet's look, icons, toasts and data table. It leaves out the dialog widget, since Start over can be undone and so needn't ask first. It also leaves out the tabs widget, since the steps are links, each with its own address, and the range slider, which has two thumbs where the budget needs one.
