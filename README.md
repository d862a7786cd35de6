# Find Me a Laptop

A web page, with no server, that turns everyday habits into hardware needs. Tell it what you run, what's open at once, how you travel and what you'd spend. Twenty made-up laptops close their lids as they're ruled out, and up to three are recommended, with every dollar of upgrade traced to one of your answers.

If nothing fits, it shows which wishes clash and offers up to four specific compromises, such as "Carry 3.7 lb". Tick the wishes that you won't budge on, and it finds others. To see that at once, choose "A filmmaker who wants it all" on the first screen.

If something does fit, it shows what a small compromise would save. Choose "A student" to see three such bargains.

It's written in Stet, whose pages are experimental. It needs Node 22.15 or later to build, and has only been tried in Chromium.

    stet run --watch    # serves the page, and prints its address
    stet prove          # proves the claims
    stet test           # runs the tests, a few of which need Chromium
    stet release        # writes it to site/dist, to be served at the top of a site

## An open question for the owner

**Should a receipt's shares still add up when rounding says otherwise?** Each share is meant to be rounded to the nearest $5, but the brief traces every dollar of an upgrade to an answer, and sometimes both can't hold. With the student's bargain "Carry 3.6 lb", $80 of memory would be shown as $55, $15 and $15. We've kept the sum, so it's shown as $50, $15 and $15. "Shares" below has the rule.

## What's proved

These hold for any answers, any saved compromise and any catalog, for calls that return. The files are in site/src/rules/.

A concession *lets down* an answer that, by itself and with the system's share, needs more than the accepted figure (or less, for weight).

| Rule | Where |
|-|-|
| The needs cover every answer, all that's stored, and the programs that are open together. None is higher than that, and there's none on a feature that no answer asks about. | wishes.stet, answers.stet |
| Choosing an answer keeps those to other questions, and is then the only answer to a question that takes one. | answers.stet |
| A recommendation meets every need, unless the buyer agreed to relax that very need, and then it meets what they agreed to. | search.stet |
| The price is exactly the base price plus the listed upgrades. | search.stet |
| An upgrade is only added if the base model falls short of what the answers call for, and it's the smallest that will do. No compromise can raise a need. | search.stet, compromises.stet |
| An upgrade's shares add up to its price, and none is $0. Only answers that set the need have one, and none has two. | receipts.stet, wishes.stet |
| Counting a share that's left off as $0, none is out by $5 or more from its exact part, and an answer that demands more never has a smaller share than one that demands less. | receipts.stet |
| A share is its exact part to the nearest $5, with halfway going up. It's only higher if those nearest figures come to less than the price, and only lower if they come to more. If the price is a multiple of $5, so is every share. | receipts.stet |
| If any way of ordering a laptop would fit, the one that's tried fits too, and costs no more. So "nothing fits" is never a miss. | completeness.stet, builds.stet |
| Three laptops are recommended, or all that fit if there are fewer. The first is the cheapest way to meet the needs. No match beats one at a merit that it's given, such as "Lightest". | picks.stet |
| If the catalog's names all differ, no laptop is recommended twice, and the lightest match and the longest lasting are both there. | picks.stet |
| No laptop meets all the wishes in a clash, but one would if any of them were left out. Every clash is found, so a buyer who's recommended nothing has one to see, unless the catalog is empty. | clashes.stet, search.stet |
| That buyer is also offered a compromise, unless no laptop meets the wishes that are marked as firm. | search.stet |
| Each such offer brings back at least one laptop, leaves the firm wishes alone, and only loosens the others. It gives up no more than it has to: take back any of one concession, and nothing fits. | search.stet, compromises.stet |
| The list of answers that a concession lets down has each of them once, and no other. | compromises.stet |
| A new search has no compromise, and agreeing is the only edit that puts one in place. Any other keeps it whole or clears it. Only ticking or unticking edits which wishes are firm. | search.stet |
| A recommendation is enough for each answer by itself, unless the compromise lets that answer down. Whatever edits follow, a compromise only lets down answers that were already chosen when the buyer agreed to it. | search.stet |
| A change of answers sets a compromise aside exactly when it lets down a new answer, or fails the review. | search.stet |
| A review sets aside a compromise that isn't a bargain exactly when it doesn't loosen today's wishes, isn't enough, or gives up more than it has to. The answers stay. | search.stet |
| A bargain is only offered when something meets every wish and nothing is agreed. It's on a wish that isn't ticked, keeps to the limits under "Bargains" below, and saves $100 or more. No wish has two. | bargains.stet, search.stet |
| A saving is true to the dollar: with the bargain in place, the cheapest recommendation is lower by exactly that much, and the review keeps it. No gentler figure gets that price. | bargains.stet, search.stet |
| No bargain is missed: if the rules allow one for a wish that isn't ticked, it's offered, and no other figure that they allow saves more. The wishes that get a tick are just those with a bargain. | bargains.stet, search.stet |
| A review keeps a bargain exactly when it's on one of today's wishes and within the limits, a laptop fits with it, it costs less than the cheapest that would fit without it at any budget, and no gentler figure gets its price. Its saving is then true of the current answers. | bargains.stet, search.stet |

The compiler also checks that nothing on the page but an offer's or a bargain's card can agree to a compromise (site/src/app.stet). A laptop's type rules out a larger upgrade that costs or weighs less than a smaller one of the same part.

## Where the proofs stop

- They take the tables as given: which question each habit answers and what it demands, what the system takes, what each laptop has, and the two lookups that read them (`Habit.demand` and `Specs.amount`).
- They can't tell who wrote a saved search. Its answers are taken at their word, and a compromise that passes the review counts as the buyer's choice, as does its mark as a bargain.
- They cover edits to a search, and not putting another in its place, as loading and Undo do.
- They don't rule out a panic. Any overflow or index that isn't proved safe is checked at run time.

## What's only tested

- That the page reviews the compromise as it loads and when another tab saves, and gives notice when one is set aside.
- That it keeps a saved search to one answer for each question that takes one.
- That an offer's button agrees to the offer on its card, for the answers in view, and leads to the laptops shown there, and that Undo brings back the buyer's own search.
- That a bargain's button agrees to it as a bargain and an offer's doesn't, and the order of the bargains, which is compared with a slow model.
- Which shares are rounded the other way when the nearest figures don't add up, which is compared with a slow model, and that shares are listed in the order of the questions.
- That a concession's words name the answers that it lets down, in the order of the questions.
- Which clashes and compromises are shown when there are too many, which laptops fill the spare places, and the order of them all, apart from the cheapest laptop.
- That this catalog's names all differ, that the two lookups read their tables rightly, that no habit demands a price, and that no saved search causes a panic.
- Everything that's drawn, along with saving, two tabs at once, the catalog's verdicts, and fitting a phone or a tablet.

What each habit demands (habits.stet) and how much each concession hurts (compromises.stet) are our own rough estimates. Nothing checks them against real laptops.

## Shares

- An upgrade's price is split among the answers that set the need. An answer's *exact part* is the price, times what it demands, over what they all demand. It isn't what you'd save by dropping that answer.
- Its *share* is that part to the nearest $5, and halfway goes up. A share of $0 is left off the receipt, though its answer is still named under "What you need". No other figure is rounded.
- Under "What you need", a relaxed need says that it's a compromise, in place of naming its answers. It names them as well if a receipt has left one of them off that part's upgrade.
- The shares always add up to the upgrade's price. If rounding leaves them over or under it, as few as possible are rounded the other way, starting with the one that rounding moved furthest in that direction. A tie falls to the answer that demands most, and then to the first in the order of the questions. So two answers that demand the same can be shown $5 apart.
- Every upgrade in this catalog costs a multiple of $5. If one didn't, one of its shares would take the odd dollars.

## Bargains

- A *bargain* is a compromise on exactly one wish: memory, storage, battery, screen size or weight. Its figure misses the wish by at most a fifth of the wished figure, and a memory bargain never lets down an answer.
- Its *saving* is the lowest price that meets every wish but the budget, less the lowest price with the bargain.
- Each wish has one at most: the one that saves most, at the gentlest figure that gets that price. It's offered if it saves $100 or more, some laptop meets every wish, and nothing is agreed. The largest saving comes first, and ties go in the order of the wishes above.
- Each wish that has a bargain has a "won't budge" tick, the same one as when nothing fits. A tick hides that bargain, and the heading and the ticks stay.
- Once agreed, a bargain is the search's one compromise, and "You agreed to" gives its saving for the current answers. It stays if that drops under $100, or if the budget drops so that nothing would fit without it.
- It's set aside whole, with a notice, exactly when its wish changes, it lets down a newly chosen answer, no laptop fits with it, it saves nothing, nothing would fit without it at any price, or a gentler figure would get the same lowest price. So is a saved one that breaks the limits on which wish may give, and how far.
- A compromise that was agreed because nothing fitted never turns into a bargain, nor a bargain into one of those. A saved compromise is only a bargain if it's marked as one.
- If another tab has changed the answers unseen, a pressed card still counts as what it showed, a bargain or not, and is reviewed by those rules. A bargain that stays gives its saving for the new answers.

## Choices that the brief left open

- Memory is 4 GB for the system, plus either the programs that are open together or the hungriest single one, whichever is more. A game runs alone. Storage is 60 GB plus everything.
- Larger batteries and graphics cards add weight, which counts against the limit.
- The cheapest, the lightest and the longest lasting are recommended. If one laptop is several of those, the cheapest of the rest fill in.
- There's one compromise at a time, though it may touch several wishes. One that was agreed because nothing fitted is set aside, with a notice, if it lets down a newly chosen answer, if a wish that it relaxed changes, if it's no longer enough, or if it now gives up more than it has to. It's never trimmed to fit, since the buyer didn't choose the trimmed one. A saved compromise gets the same review, and counts as agreed for all the answers that are saved with it.
- An answer that's dropped and chosen again counts as new. So does one from another tab that this tab hadn't heard of when the offer was pressed.
- A compromise that's set aside has no Undo. If the same offer is made again, the buyer may agree to it, and then it stays.
- When nothing fits, no compromise is too large to offer. Instead, a processor, graphics or memory concession names each answer that it lets down, in the order of the questions, both on the offer and under "You agreed to".
- An example and Start over each replace the search. Undo brings back the buyer's own answers, compromise and ticks, even after several of them in a row. It's on offer until it's dismissed, the page is reloaded, an answer changes or another tab saves. Agreeing to a compromise, "Choose differently" and the "won't budge" ticks leave it on offer.
- A saved search that can't be read starts afresh, with no notice. If one has two answers to a question that takes one, the later one stays.
- A skipped question adds no need. The answers, the compromise and the "won't budge" ticks are saved in the browser. A tick stays on its feature, such as the budget, when the figure changes.
- If a laptop is within the weight or the budget as it comes, and only its upgrades take it over, the catalog adds the figure: "Misses on weight (3.6 lb with upgrades)". Once a compromise has relaxed that limit, it goes by the agreed one.

## The code

site/src/rules/ has the rules, with no vars or views, and its proofs/ has the longer lemmas. site/src/state.stet keeps the search, and site/src/views/ draws it.

The page uses Stet's look, icons, toasts and data table. It leaves out the dialog widget, since Start over can be undone and so needn't ask first. It also leaves out the tabs widget, since the steps are links, each with its own address.
