# One More Silly Requirement

A push-your-luck game for people who hate sign-up forms. You get seven tiles with colored letters,
digits and animals, and arrange some into a password. Then you **bank** the pot, or take **one
more** requirement, such as *No goat beside an even digit*, which multiplies it.

Tap, drag or type the tiles. If you're stuck, exchange a tile, or give up and see whether there was
an answer. The best total after three forms wins. Up to six friends can take turns on one device
(**New game**), and a finished game gives you a link that dares someone to play the same deal.

    stet run --watch    # serves the page, and prints its address
    stet prove          # proves the claims
    stet test           # runs the tests, which need Node 22.15 and Chromium
    stet release        # writes the site to site/dist

It's written in Stet, whose pages are experimental. It has only been tried in Chromium.

## The rules that it keeps

**Every requirement is checked against the exact row, and each failure is named.**

- Proved: the row starts empty, a tile goes just where it's put while the others keep their order,
  and that's the row that's checked. A requirement gets a complaint just when the row breaks its
  definition. The tiles that a complaint blames are named in it and marked, and no innocent tile is
  marked. If a row breaks one requirement in several places, one of them is named.
- Only tested: the rest of the wording, and the helpers that the definitions share with the check.
  Those say what kind a tile is, and count and compare tiles, legs, colors and sums. They're tested
  against a model that reads the tiles' labels.

**A hand is called impossible only after its arrangements have been checked.**

- Proved: once you give up, and not before, the verdict either has a row of your tiles that meets
  every requirement, or no row of any of those tiles, in any order, does. That's about the seven
  tiles in hand, and not about what an unused exchange might have brought.
- Only tested: the count that the page shows, 13,700 with the empty row, and that the "Next up
  was" line after banking searches the right tiles and requirements.

**Banked points can never be lost.**

- Proved of playing: no move, next round or new game lowers anyone's points in the vault. Banking
  adds exactly the pot, to the player whose turn it is, and closes the round, so that no run of
  moves is paid twice. A move that was made on an out-of-date game changes nothing.
- Proved of the page: no handler erases the save, or writes to storage except through `state.apply`,
  and the change which that makes loses no points. This trusts Stet's storage slot to save what it's
  given. It wouldn't notice a `set` added to the end of `state.apply` itself, which is left to the
  tests of out-of-date tabs.
- Proved of reading: a save reads back as it was written. In a damaged one, if the vault is still a
  JSON object with no name twice, every total that can be read is kept, whatever has happened to the
  game or to the other accounts.
- Only tested: that the page uses that reader, a reload, a tab that's out of date, full storage, and
  the biggest pot. So are the other rescues: a readable game is kept, an unreadable total becomes
  that player's biggest pot, and a name that's there twice keeps its higher total.
- Not kept: the vault is in the browser's storage, so it goes if the site's data is cleared, and
  nothing can be saved while storage is full. Browsers have no lock on it, so two tabs that save
  within a few milliseconds could lose one change. A total that's been deleted reads as 0. If the
  save isn't JSON at all, the page starts afresh, and sets the old text aside as `save.unread`.

**Players take turns, and the highest total wins.**

- Proved: turns go round the seats in order, an open round can't be skipped, and the game ends when
  the last player has finished the third form. A total starts at 0, and gains just the pots banked
  on that player's turns. The winners are everyone with the highest total, unless that's 0. The
  **New game** form never gives two players one account, or a known player a second one.
- Only tested: which names count as the same, that good names are accepted, and that the form is
  given the vault's names.

**You can bank or draw only while the row meets every requirement.**

- Proved: that, and that banking then always works. So does drawing, unless the form has ten
  requirements or none that it may draw. A draw keeps the earlier requirements, adds a new one from
  the deck, and doubles or triples the pot. You can always give up.
- Only tested: which requirements triple the pot, and that a deck has plenty of them.

**A hand has two exchanges.**

- Proved: every hand is dealt seven tiles and two exchanges, with enough in each pile for both. An
  exchange puts the top of the chosen pile in the place of the chosen tile, and costs one. There's
  never a third, and nothing else changes which seven tiles you hold.
- Only tested: that the faces in a hand and its piles are all different.

The proofs are about calls that return, and it's only tested that the dealer never panics. Nothing
that the page draws is proved, and nor is which move a tap, drag or key makes. Page tests play it by
mouse, touch and keyboard, and read back the tiles, marks, failures, pots and scores.

## What the brief left open

- The pot starts at 10. A requirement doubles it, and a few hard ones, which never come in the
  first two draws, triple it. A form stops at ten requirements.
- The form draws a requirement that your current row breaks, if there's one that it may draw.
- Each deck is made to fit a secret password, so it never contradicts itself. Four of that
  password's tiles aren't in your hand, which is where the risk comes from.
- An exchange draws an unseen letter, digit or animal, as you choose. Each form is a new hand.
- A new game's scores start at 0, and the vault keeps every point by name, whatever its capitals.
- A dare repeats the hands turn by turn. Its requirements still depend on the rows that you make.

## The code

site/src/rules/ has the rules and their claims, with no vars or views. words/ has the requirements'
sentences, art/ the SVG, and views/ the page. state.stet joins them to the one saved value, and
app.stet has the claims about what any handler may save.

The page uses Stet's look, sortable, data_table, dialog, toasts, shortcuts and icons. It leaves out
the shortcuts' help sheet, since the keys change with each hand and one sentence explains them.
