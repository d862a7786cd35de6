# Find Me a Laptop

A web page, with no server, that turns everyday habits into hardware needs. Tell it what you run, what's open at once, how you travel and what you'd spend. Twenty made-up laptops close their lids as they're ruled out, and up to three are recommended, with every dollar of upgrade traced to one of your answers.

If nothing fits, it shows which wishes clash and offers up to four specific compromises, such as "Carry 3.7 lb". Tick the wishes that you won't budge on, and it finds others. To see that at once, choose "A filmmaker who wants it all" on the first screen.

It's written in Stet, whose pages are experimental. It needs Node 22.15 or later to build, and has only been tried in Chromium.

    stet run --watch    # serves the page, and prints its address
    stet prove          # proves the claims
    stet test           # runs the tests, a few of which need Chromium
    stet release        # writes it to site/dist, to be served at the top of a site

## What's proved

These hold for any answers and any catalog, for calls that return. The files are in site/src/rules/.

| Rule | Where |
|-|-|
| A recommendation meets every need, unless the buyer agreed to relax that very need, and then it meets what they agreed to. | search.stet |
| Each compromise on offer brings back at least one laptop, and leaves alone the wishes that are marked as firm. | search.stet, compromises.stet |
| The price is exactly the base price plus the listed upgrades. | search.stet |
| An upgrade is only added if the base model falls short of a need, and it's the smallest that will do. | builds.stet, search.stet |
| An upgrade's shares add up to its price, and each is for an answer that was given and that asks for that part. | receipts.stet |
| If any way of ordering a laptop would fit, the one that's tried fits too, and costs no more. So "nothing fits" is never a miss. | completeness.stet |
| Three laptops are recommended, or all that fit if there are fewer. No match beats one at a merit that it's given, such as "Lightest". | picks.stet |
| No laptop meets all the wishes in a clash, but one would if any of them were left out. | clashes.stet |
| The needs cover every answer, all that's stored, and the programs that are open together. There's no need on a feature that no answer asks about. | wishes.stet |

A laptop's type rules out a larger upgrade that costs or weighs less than a smaller one of the same part.

## What's only tested

- Whenever nothing fits, there's a clash to show, and a compromise to offer unless the firm wishes clash with each other.
- No compromise gives up more than it has to, and a need is no higher than its answers add up to.
- Which laptops, clashes and compromises are chosen, their order, and the proportions of the shares.
- When a compromise is set aside.
- Everything that's drawn, along with saving, Undo, two tabs at once, and fitting a phone.

What each habit demands (habits.stet) and how much each concession hurts (compromises.stet) are our own rough estimates. Nothing checks them against real laptops.

## Choices that the brief left open

- Memory is 4 GB for the system, plus either the programs that are open together or the hungriest single one, whichever is more. A game runs alone. Storage is 60 GB plus everything.
- An upgrade's price is split among the answers that set the need, by how much each asks for. A share isn't what you'd save by dropping that answer.
- Larger batteries and graphics cards add weight, which counts against the limit.
- The cheapest, the lightest and the longest lasting are recommended. If one laptop is several of those, the cheapest of the rest fill in.
- There's one compromise at a time, though it may touch several wishes. It's set aside, with a notice, if a wish that it relaxed changes, or if it's no longer needed or no longer enough.
- A skipped question adds no need. The answers and the compromise are saved in the browser, but the "won't budge" ticks aren't.

## The code

site/src/rules/ has the rules, with no vars or views. site/src/state.stet keeps the search, and site/src/views/ draws it.

The page uses Stet's look, icons, toasts and data table. It leaves out the dialog widget, since Start over can be undone and so needn't ask first. It also leaves out the tabs widget, since the steps are links, each with its own address.
