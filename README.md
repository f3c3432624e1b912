# One More Silly Requirement

A push-your-luck game for people who hate sign-up forms. You get seven tiles with colored letters,
digits and animals, and arrange some into a password. Then you **bank** the pot, or take **one
more** requirement, such as *No goat beside an even digit*, which multiplies it.

Tap, drag or type the tiles. If you're stuck, exchange a tile, or give up and see whether there was
an answer. The best total after three forms wins. Up to six friends can take turns on one device
(**New game**), and a finished game gives you a link that dares someone to play the same deal.

    stet run --watch    # serves the page, and prints its address
    stet prove          # proves the claims
    stet test           # runs the tests, which need Node 22.15 and Chromium
    stet release        # writes the site to site/dist

It's written in Stet, whose pages are experimental. It has only been tried in Chromium.

## The rules that it keeps

**Every requirement is checked against the exact row, and each failure is named.** It's proved that
the check finds a fault just when the row breaks the requirement's definition, and that the tiles
it blames are at fault. The definition and the check share some helpers, which are only tested:
what kind a tile is, and counting and comparing tiles, legs, colors and sums. The sentences are
only tested too. If a row breaks one requirement in several places, one of them is named.

**A hand is called impossible only after its arrangements have been checked.** It's proved that
when the search finds nothing, no row of any of the hand's tiles, in any order, meets the
requirements, and that a row it does find is made of those tiles and meets them all. The count that
the page shows, 13,700 with the empty row, is only tested. "Impossible" is about the seven tiles in
hand, and not about what an unused exchange might have brought.

**Banked points can never be lost.** It's proved that no move, next round or new game lowers
anyone's points in the vault, and that banking adds exactly the pot, once, to the player whose turn
it is. Whose turn that is, and adding up a game's scores, are only tested. So is saving, against a
reload, a tab that's out of date, full storage and a damaged game. The vault is in the browser's
storage, so it goes if the site's data is cleared, and nothing can be kept while storage is full.
Browsers have no lock on it, so two tabs that save within a few milliseconds could lose one change.

**You can bank or draw only while the row meets every requirement.** That's proved, and so is that
a draw keeps the earlier requirements and at least doubles the pot. Which one is drawn is only
tested.

**A hand has two exchanges.** It's proved that there are never more, that each changes at most one
tile, and that nothing else changes which seven tiles you hold. That both can be used is tested.

Nothing that the page draws is proved. Page tests play it by mouse, touch and keyboard, and read
back the tiles, failures, pots and scores.

## What the brief left open

- The pot starts at 10. A requirement doubles it, and a few hard ones, which never come in the
  first two draws, triple it. A form stops at ten requirements.
- The form draws a requirement that your current row breaks, if its deck has one.
- Each deck is made to fit a secret password, so it never contradicts itself. Four of that
  password's tiles aren't in your hand, which is where the risk comes from.
- An exchange draws an unseen letter, digit or animal, as you choose. Each form is a new hand.
- A new game's scores start at 0, and the vault keeps every point by name, whatever its capitals.
- A dare repeats the hands turn by turn. Its requirements still depend on the rows that you make.

## The code

site/src/rules/ has the rules and their claims, with no vars or views. words/ has the requirements'
sentences, art/ the SVG, and views/ the page. state.stet joins them to the one saved value.

The page uses Stet's look, sortable, data_table, dialog, toasts, shortcuts and icons. It leaves out
the shortcuts' help sheet, since the keys change with each hand and one sentence explains them.
