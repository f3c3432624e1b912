# One More Silly Requirement

A push-your-luck game for people who hate sign-up forms. You get seven tiles with colored letters,
digits and animals, and arrange some into a password. Then you **bank** the pot, or take **one
more** requirement, such as *No goat beside an even digit*, which multiplies it.

Tap, drag or type the tiles. If you're stuck, exchange a tile, or give up and see whether there was
an answer. The best total after three forms wins. Up to six friends can take turns on one device
(**New game**), and try to hack any form that one of them gives up. A finished game gives you a link
that dares someone to play the same deal.

    stet run --watch    # serves the page, and prints its address
    stet prove          # proves the claims
    stet test           # runs the tests, which need Node 22.15 and Chromium
    stet release        # writes the site to site/dist

It's written in Stet, whose pages are experimental. It has only been tried in Chromium.

## Changing a name

Pressing a name in the scores opens a form that renames that player, at any time. The new name takes
the old one's place at once, and so in other tabs and later games. The vault then reads as if that
player had had the new name since this game was dealt.

- A name has at most 14 characters (Unicode code points), once the spaces around it are dropped. A
  longer one is refused, and so is a blank one, or another player's in this game, whatever its
  capitals. A refusal says why and keeps the form open. It changes nothing, and nor do Cancel and
  Escape. New game counts a name in the same way, and refuses a long one in the same words.
- In both forms, characters that Unicode calls default ignorable, such as a zero-width space, don't
  count in deciding whether a name is blank or the same as another. They stay in the name, so an
  emoji shows whole, and count toward its 14. Look-alike letters are different.
- This game's pots and prizes move to the new name, and earlier games' points stay under the old
  one. Biggest pots go by the same rule. A line that's left with nothing goes.
- A name that's only in the vault can be taken, and this game's points are added to its line. The
  form says so beforehand, and also says how many points will stay under the old name.
- A name is spelled as it's typed, and so is its whole line. So a player can change just their
  capitals, and keeps all of their points.
- A rename changes no seat, turn, try, tile, requirement or pot, and only the chosen player gets a
  new name. If another tab renames or unseats them while the form is open, it refuses.

There are two limits:

- Earlier games that were played under a misspelled name stay there.
- An older or damaged save keeps its totals, but may not tell which biggest pot was earlier. If a
  player is renamed in its game, each name gets the biggest that it could have had.

## Hacking a form

With two or more players, giving up holds the answer back. Each other player gets one try, in seat
order, starting after the one who gave up. A try starts with an empty row, the same requirements and
the seven tiles held at the give-up. It has no exchange, draw or bank, and it's blind: nothing marks
the row until it's submitted.

- **Hack it** submits a row of at least one tile. If it meets every requirement, it wins half the
  pot and ends the tries. If not, it stays on show with its failures until the players move on.
- **It's impossible** records a call, which the later friends can see. If nobody hacks the form, the
  verdict follows the last try, and each true call wins a tenth of the pot. A wrong one is free.
- What's won is banked at once, counts toward the total and the winner, and can be a biggest pot.
  The results wait for the last form's tries, and have a Hacks column unless the game is solo.
- Tries use up no turn, and change no deal. A reload or another tab carries on from the same try,
  and a double click never uses up the next friend's.
- A new game drops unfinished tries, and pays no calls. They're unfinished for as long as the last
  friend's failed row is on show.
- A form that was given up before there was hacking stays finished.

## The rules that it keeps

The proofs are about the rules behind the page, and two gaps apply to all of them:

- What the page draws is only tested, and so is what a tap, drag, key or form passes to the rules.
  Page tests play by mouse, touch and keyboard, and read back the tiles, marks, failures, pots and
  scores.
- A proof says that an answer is right, and not that one always comes. It's only tested that dealing
  never crashes.

**Every requirement is checked against the exact row, and each failure is named.** A broken
requirement gets one sentence, however many places it's broken in.

- Proved: the row starts empty, a tile goes just where it's put while the others keep their order,
  and that's the row that's checked. A requirement gets a complaint just when the row breaks its
  definition. The tiles that a complaint blames are named in it and marked, and no innocent tile is
  marked. If a row breaks one requirement in several places, one of them is named. A friend's row
  isn't counted or marked until it's submitted, and then it's checked in the same way.
- Only tested: the rest of the wording, what kind a tile is, and the counting and comparing of
  tiles, legs, colors and sums. The definitions and the check share that code, so it's tested
  against a model that reads the tiles' labels.

**A hand is called impossible only after its arrangements have been checked.**

- Proved: the verdict waits until you've given up and any friends have failed to hack the form. It
  gives a working row of your tiles if there is one, and calls the hand impossible only if there's
  none. That's about the seven tiles in hand, and not what an unused exchange might have brought.
  The same goes for the "Next up was" line after banking, with the next requirement added.
- Only tested: the count that the page shows, 13,700 with the empty row.

**A given-up pot pays at most half of itself, once, and only for a working row or a true call.**

- Proved: a submitted row wins half the pot just when it meets every requirement, and it's made of
  the tiles that were given up. A call wins a tenth just when the tries end unhacked and no row of
  those tiles works. The prizes add up to at most half the pot, and the player who gave up gets
  none. Each goes into that player's total and vault as the tries end, and no run of attempts is
  paid twice. A new game pays nothing.
- Only tested: that a prize can be a biggest pot, the Hacks column, and who the page says won what.

**Each friend gets at most one try, in order, and the answer stays hidden until the tries end.**

- Proved: giving up starts the tries just when there are friends. They go in seat order from the
  next seat, and each starts with an empty row and the tiles that were given up. An empty row can't
  be submitted, a failed one stays until the players move on, and a hack ends the tries. No try is
  skipped or repeated, or can exchange, draw or bank. The verdict has no answer before they end.
- Only tested: that the page shows the right friend's name and tiles, and that the list, the buttons
  and the padlock give no hints. So are reloads, double presses, and saves from before hacking.

**Banked points can never be lost.** The vault lives in one browser, with no backup or server, and
the limits under "Not kept" are accepted.

- Proved of playing: no move, try, next round or new game lowers anyone's points in the vault.
  Banking adds exactly the pot, to the player whose turn it is, and closes the round, so that no run
  of moves is paid twice. Anything that's asked for on an out-of-date save changes nothing.
- Proved of renaming: the vault's sum stays the same, and points from an earlier game never leave
  their name, though it may be respelled. A new game makes every point in the vault an earlier
  game's, and nothing else changes which are. In an older or damaged save they're worked out from
  the scores, which is only tested.
- Proved of saving: the page never erases the save, and writes it from just one function, whose
  change loses no points. This trusts Stet's storage to save what it's given. It's only tested that
  the function, `state.apply`, writes nothing else.
- Proved of reading: a save reads back as it was written. If a damaged one is still JSON, and has
  one vault with no name twice, every total that can be read is kept, whatever has happened to the
  game or to the other accounts. A total that's missing or can't be read becomes the biggest pot.
- Only tested:
  - A reload brings the save back, an out-of-date tab is recognized, and banking keeps track of the
    biggest pot.
  - A save that fails while storage is full is tried again every two seconds.
  - In a damaged save, a readable game is kept, and a name that's there twice keeps its higher
    total. After a wrong character or a cut anywhere in the text, each whole account is found.
- Not kept:
  - The vault goes if the site's data is cleared, by the player or by the browser.
  - While storage is full, new points are only in that tab, and a notice says so. They go if it's
    closed or reloaded before there's room, or if another tab saves first.
  - If the browser blocks the site's storage, nothing is saved, and points last only until the tab
    is closed or reloaded. A notice says so, but doesn't come back once it's dismissed.
  - Browsers have no lock on storage, so two tabs that save within a few milliseconds could lose one
    change.
  - Damage to a player's own entry, or a save that's cut off before it, can lose their points. Text
    that can't be read in full is set aside as `save.replaced` or `save.unread`, but the page
    doesn't offer it back.

**Players take turns, and the highest total wins.**

- Proved: turns go round the seats in order, an open round can't be skipped, and the game ends when
  the last player has finished the third form and any tries at it are over. A total starts at 0, and
  gains just the pots banked on that player's turns and the prizes of their tries. The winners are
  everyone with the highest total, unless that's 0.

**New game seats one to six different names in order, each with one line in the vault.**

- Proved, of the names as they're read from the form: any one to six different ones of at most 14
  characters are accepted, and seated in order, and a longer one is refused. No two share a line,
  and a name that has a line doesn't get a second.
- Only tested: reading the names from the fields, finding the vault's names, and which names count
  as blank or as the same, here and in a rename.
- One known bug can still give a player a second line (see REVIEWS.md). The game that replaces a
  damaged one seats "Guest", even if the vault spells it "guest".

**A rename changes one player's name, and no seat, turn, try, tile, requirement or pot.**

- Proved: a name is accepted just when, without the spaces around it, it isn't blank, has at most 14
  characters and isn't another player's. One that's refused changes nothing. Otherwise the chosen
  seat gets it, and the rest of the game and every score stay as they were. In the vault, this
  game's points and biggest pot go to the new name, and join what it had. The old name keeps just
  what earlier games banked, or loses its line if that's nothing. If neither has a line, none is
  made, and no other line changes.
- Only tested: that the form passes on the seat that was pressed and the name that was typed, and
  refuses once another tab has changed who's there. So are its words, its warnings, Cancel and
  Escape, and that the page shows the new name everywhere. Which pot was this game's biggest is
  tested against a book of every payment, over many games.

**You can bank or draw only while the row meets every requirement.**

- Proved: that, and that banking then always works. So does drawing, unless the form has ten
  requirements or none that it may draw. A draw keeps the earlier requirements, adds a new one from
  the deck, and doubles or triples the pot. You can always give up.
- Only tested: which requirements triple the pot, and that a deck has plenty of them.

**No pot is banked or multiplied, and no try is judged, on any row but the one on show.** A tile
that's lifted by its dots, or dragged, counts where it's shown in the marks. If that changes the
row, Bank it, One more and Hack it wait until it's put down. For a lifted tile, the page says how.

- Proved: the row that's marked has the held tile just where the page reports it, and a try stays
  blind.
- Only tested: that it's reported where it's drawn, and that the buttons wait.

**A hand has two exchanges.**

- Proved: every hand is dealt seven tiles and two exchanges, with enough in each pile for both. An
  exchange puts the top of the chosen pile in the place of the chosen tile, and costs one. There's
  never a third, and nothing else changes which seven tiles you hold.
- Only tested: that the faces in a hand and its piles are all different.

**No joke appears twice on a form.**

- Proved: no two of a form's requirements are given the same line of small print.
- Only tested: that a dealt form never runs out of jokes, which would leave a line blank.

## What the brief left open

- The pot starts at 10. A requirement doubles it, and a few hard ones, which never come in the
  first two draws, triple it. A form stops at ten requirements.
- The form draws a requirement that your current row breaks, if there's one that it may draw.
- Each deck is made to fit a secret password, so it never contradicts itself. Four of that
  password's tiles aren't in your hand, which is where the risk comes from.
- An exchange draws an unseen letter, digit or animal, as you choose. Each form is a new hand.
- A new game's scores start at 0, and the vault keeps every point by name, whatever its capitals.
- Tabs share one game. A press in a tab that has missed another's move does nothing but bring it up
  to date, and it says so.
- The pot, or a try's prize, stays in sight with its buttons while tiles are being arranged, and
  messages keep clear of it. In a small laptop's window, it's above the requirements. In one that's
  under 544 pixels high, such as a phone on its side, just the amount stays, at the top.
- A dare repeats the hands turn by turn. Its requirements still depend on the rows that you make.

## The code

site/src/rules/ has the rules and their claims, with no vars or views. words/ has the requirements'
sentences, art/ the SVG, and views/ the page. state.stet joins them to the one saved value, and
app.stet has the claims about what any handler may save.

The page uses Stet's look, sortable, data_table, dialog, toasts, shortcuts and icons. It leaves out
the shortcuts' help sheet, since the keys change with each hand and one sentence explains them.
