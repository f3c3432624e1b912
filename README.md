# One More Silly Requirement

This is a push-your-luck game for people who hate sign-up forms. You get seven tiles with colored
letters, digits and animals, and arrange some of them into a password. Then you **bank** the pot, or
take **one more** requirement, such as *No goat beside an even digit*, which multiplies it. You can
play alone, or up to six friends can take turns on one device. The best total after three forms
wins.

## Run it

The game is a web page with no server. It's written in Stet, whose pages are experimental, and it
has only been tried in Chromium.

    stet run --watch    # serves the page, and prints its address
    stet prove          # proves the claims
    stet test           # runs the tests, which need Node 22.15 and Chromium
    stet release        # writes the site to site/dist

## Play a form

1. Open `/?deal=3` at the page's address, and press **Take the dare**. Parkly wants a password of at
   least three tiles, for a pot of 10.
2. Tap the green cat, the green goat and the yellow bee, and press **One more**. The pot is now 20,
   but *Any goat must be beside a red tile.*
3. Tap the bee to take it back, tap the red E, and press **One more**. The pot is now 40, but the
   password *Must have more digits than letters.*
4. Press **Clear**, tap the green cat, the yellow bee and the green 2, and press **Bank it**. Those
   40 points are in the **Vault** for good, and **Next form** deals a new hand.

You can also drag the tiles, or type them. If you're stuck, **Exchange** a tile, or **Give up** the
pot and see whether there was an answer. To play with friends, press **New game**. To change a name,
press it in the scores.

## The rules, and which are proved

Each rule below is listed once, as proved or as only tested. A proof covers every game that could be
played, and a test covers the ones that it tries. Two gaps apply to all of the proofs:

- They're about the code behind the page. What the page draws is only tested, and so is what a tap,
  drag, key or form passes to that code. The tests play by mouse, touch and keyboard, and read back
  the tiles, marks, failures, pots and scores.
- They say that an answer is right, and not that one always comes. It's only tested that dealing
  never crashes.

### Every requirement is checked against the exact row

Proved:

- The row starts empty. A tile goes just where it's put while the others keep their order, and
  that's the row that's checked. A tile that's lifted by its dots, or dragged, counts where the page
  reports it to be.
- A requirement gets a complaint just when the row breaks it. It gets one sentence, which names one
  place even if it's broken in several.
- The tiles that a complaint blames are named in it and marked, and no innocent tile is marked.
- No two of a form's requirements are given the same joke in their small print.

Only tested:

- The rest of a complaint's wording is right.
- Tiles are sorted into the right kinds, and they and their legs, colors and sums are counted and
  compared rightly. The definitions and the check share that code, so it's tested against a model
  that reads the tiles' labels.
- A held tile is reported where it's drawn. If it changes the row, Bank it, One more and Hack it
  wait until it's put down, so that none acts on a row that isn't on show. For a lifted tile, the
  page says how to put it down.
- A dealt form never runs out of jokes.

### You can bank or draw only while the row meets every requirement

Each deck is made to fit a secret password. Four of that password's tiles aren't in your hand, which
is where the risk comes from.

Proved:

- The pot starts at 10, and can be banked just when the row works. That adds exactly the pot to the
  player whose turn it is, and closes the round, so it can't be paid twice.
- One more can be drawn just when the row works, unless the form has ten requirements or none that
  it may draw. A draw keeps the earlier requirements, adds a new one from the deck, and doubles or
  triples the pot. The first two draws never triple it.
- The form draws a requirement that the row breaks, if there's one that it may draw.
- A deck never contradicts itself.

Only tested:

- A few hard requirements are the ones that triple the pot, and a deck has plenty of requirements.
- The pot, or a try's prize, stays in sight with its buttons while tiles are being arranged, and
  messages keep clear of it. In a small laptop's window, it's above the requirements. In one that's
  under 544 pixels high, such as a phone on its side, just the amount stays, at the top.

### A hand has two exchanges

Proved:

- Each turn has a new hand of seven tiles and two exchanges, with enough in each pile for both.
- An exchange puts the top of the pile that you choose, of letters, digits or animals, in the place
  of the tile that you choose. There's never a third, and nothing else changes which tiles you hold.

Only tested:

- The faces in a hand and its piles are all different.

### A hand is called impossible only after its arrangements have been checked

Proved:

- You can always give up. The verdict waits until you have, and any friends have failed to hack the
  form.
- It gives a working row of your tiles if there is one, and calls the hand impossible only if
  there's none. That's about the seven tiles in hand, and not what an unused exchange might have
  brought.
- The same goes for the "Next up was" line after banking, with the next requirement added.

Only tested:

- The page says that it checked 13,700 arrangements, which counts the empty row.

### Friends can hack a form that's been given up

Proved:

- Each other player gets one try, in seat order, starting after the one who gave up. Tries use up no
  turn, and change no deal.
- A try starts with an empty row, the same requirements and the seven tiles that were given up. It
  has no exchange, draw or bank, and its row isn't counted or marked until it's submitted, even
  while a tile is held.
- **Hack it** submits a row of at least one tile, which is checked like any other. If it meets every
  requirement, it wins half the pot and ends the tries. If not, it stays until the players move on.
- **It's impossible** records a call. If nobody hacks the form and no row works, each call wins a
  tenth of the pot. A wrong one is free.
- The prizes add up to at most half the pot, and the player who gave up gets none. Each is paid
  once, as the tries end, into that player's total and the vault.
- A new game drops unfinished tries, and pays no calls. They're unfinished for as long as the last
  friend's failed row is on show.

Only tested:

- The page shows whose try it is, their tiles, the calls so far and who won what. The list, the
  buttons and the padlock give no hints.
- A prize can be a biggest pot, and the results have a Hacks column unless the game is solo.
- A reload or another tab carries on from the same try, and a double click never uses up the next
  friend's.

### Players take turns, and the highest total wins

Proved:

- Turns go round the seats in order, and an open round can't be skipped. The game ends when the last
  player has finished the third form, and any tries at it are over.
- A total starts at 0 in each game, and gains just that player's pots and prizes. The winners are
  everyone with the highest total, unless that's 0.

Only tested:

- A finished game gives a link that dares a friend to play the same deal. It repeats the hands turn
  by turn, though the requirements still depend on the rows that are made.

### Each player has a name of their own

Proved:

- A name has at most 14 characters (Unicode code points), once the spaces around it are dropped. It
  can't be blank, or the same as another player's in this game.
- New game accepts any one to six such names, as they're read from its fields, and seats them in
  order. It gives no two players one line in the vault, and no name a second line.
- Rename accepts any such name, at any time. It changes that player's name, and no seat, turn, try,
  tile, requirement, pot or score. A name that's refused changes nothing.
- This game's points and biggest pot move to the new name, and join any line that it has. Earlier
  games' points stay under the old name, even if it was misspelled, and a line that's left with
  nothing goes. If neither name has a line, none is made, and no other line changes.
- A new name is spelled as it's typed, and so is its whole line. So a player can change just their
  capitals, and keeps all of their points.

Only tested:

- Capitals don't make a name different, but look-alike letters do. Characters that Unicode calls
  default ignorable, such as a zero-width space, don't count in deciding whether a name is blank or
  the same as another. They stay in the name, so an emoji shows whole, and count toward its 14.
- New game drops the spaces around each name, skips a blank field, and finds the vault's names.
- A refusal says why and keeps the form open, and both forms refuse a long name in the same words.
  Cancel and Escape change nothing.
- Rename says beforehand whose line the points will join, and how many will stay under the old name.
  It refuses if another tab has renamed or unseated that player while the form was open.
- The new name shows everywhere at once, and in other tabs and later games.
- The vault reads as if each player had had their last name since the game was dealt. That's tested
  against a book of every payment over many games, and so is which pot was a game's biggest.

### Banked points can never be lost

The vault keeps every point by name, from game to game. It lives in one browser, with no backup.

Proved:

- No move, try, next round or new game lowers anyone's points in the vault.
- A rename leaves the vault's sum the same, and never takes an earlier game's points from their
  name, though it may respell it. A new game makes every point an earlier game's, and nothing else
  changes which are.
- Anything that's asked for on an out-of-date save changes nothing.
- The page never erases the save, and writes it from just one function, whose change loses no
  points. This trusts Stet's storage to save what it's given.
- A save reads back as it was written. If a damaged one is still JSON, and has one vault with no
  name twice, every total that can be read is kept, whatever has happened to the game or to the
  other lines. A total that's missing or can't be read becomes the biggest pot.

Only tested:

- That one function, `state.apply`, writes nothing else, and banking keeps track of the biggest pot.
- A reload brings the save back, and tabs share one game. A press in a tab that has missed another's
  move only brings it up to date, and it says so.
- A save that fails while storage is full is tried again every two seconds.
- In a damaged save, a readable game is kept, and a name that's there twice keeps its higher total.
  After a wrong character or a cut anywhere in the text, each whole line is found.
- A save from an older build opens, and a form that was given up before there was hacking stays
  finished. In an older or damaged save, this game's points are worked out from the scores. It may
  not tell which biggest pot was earlier, so a rename gives each name the biggest that it could have
  had.

The browser can still lose points in these ways, which are accepted:

- The vault goes if the site's data is cleared, by the player or by the browser.
- While storage is full, new points are only in that tab, and a notice says so. They go if it's
  closed or reloaded before there's room, or if another tab saves first.
- If the browser blocks the site's storage, nothing is saved, and points last only until the tab is
  closed or reloaded. A notice says so, but doesn't come back once it's dismissed.
- Browsers have no lock on storage, so two tabs that save within a few milliseconds could lose one
  change.
- Damage to a player's own line, or a save that's cut off before it, can lose their points. Text
  that can't be read in full is set aside as `save.replaced` or `save.unread`, but the page doesn't
  offer it back.

## Known problems

- A long vault opens scrolled to its end.
- The game that replaces a damaged one seats "Guest", which gives "guest" a second line.
- If another tab changes the game, an open give-up question does nothing and says nothing, and an
  open New game form keeps its old names.
- Emoji that differ only in ignorable characters, such as the flags of Scotland and Wales, are one
  name.
- After a finger taps a waiting button, Space no longer puts a lifted tile down, though its dots do.

## The code

The program is in site/src/.

- rules/ has the rules and their claims, with no vars or views. There, save.stet applies every
  change, vault.stet keeps the vault's books, and rescue.stet reads a save's text.
- state.stet joins the rules to the one saved value, and app.stet has the claims about what any
  handler may save.
- views/ draws the page, words/ has its sentences, and art/ has the SVG. site/layout.css lists the
  layouts, and says where each puts the pot and the messages.
- A file's tests are beside it. tabs.tests has those of out-of-date tabs, and layout.tests those of
  what's in sight. The shared helpers are in playing.tests and rules/samples.tests.

The page uses Stet's look, sortable, data_table, dialog, toasts, shortcuts and icons. It leaves out
the shortcuts' help sheet, since the keys change with each hand and one sentence explains them.
