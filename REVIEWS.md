# Reviews

## 2027-01-08, after "Let a player change their name" (aa42d45)

I read the rules and the views, and played the built page in Chromium by mouse, touch and keyboard.

- A separate model, which read only the page's words, played 59 games of one to six players, with
  770 renames at every stage. It agreed with every mark, verdict, pot, score, winner and vault line.
- By script, I also tried odd names (markup, `__proto__`, digits, emoji, Hebrew), tile keys while a
  dialog is open, double clicks and taps, a held Enter, two tabs, full storage, a killed browser,
  damaged saves, six long names on a phone, and a vault of 300.

I found three small bugs. None loses points or gives a wrong verdict.

### Bugs, worst first

1. **New game cuts an allowed name short, and gives a known player a second line in the vault.**
   - Input: bank 10 as Guest, and rename to `Jess 🎉🎉🎉🎉🎉`, which is 10 characters. Start a game
     as Bo. Then start another, type Jess's name just as before, and bank 10.
   - Right: one line, with 20 ever banked. A name may have 14 characters, and README.md said that
     New game never gives a known player a second account.
   - Seen: the field drops the last emoji with no message. The vault has `Jess 🎉🎉🎉🎉🎉` with 10
     and `Jess 🎉🎉🎉🎉` with 10. A space typed before `Anna Magdalena` does the same, and she's
     seated as `Anna Magdalen`. Rename accepts both names whole.
2. **A long vault opens scrolled to its end, with the leaders out of sight.**
   - Input: press Vault with 15 names in it at 390 by 760 or 1280 by 720, or with 6 at 760 by 390.
   - Right: it opens at its top, as How to play does, since it lists the highest total first.
   - Seen: it opens at Close. The title, the columns' headings and the top three, four and one
     players, in those three windows, are hidden until you scroll up.
3. **After a damaged game, one name can have two lines that differ only in capitals.**
   - Input: bank 10 as Guest, and rename to `guest`. In the save, change `"exchanges_left":2` to 3.
     Reload, and bank 10 in the fresh game.
   - Right: one line with 20, since the vault keeps points "by name, whatever its capitals".
   - Seen: `guest` has 10 and `Guest` has 10.

### For the owner to decide

- **Should a rename take points from earlier games with it?** It does, as the ticket says, but the
  points may be someone else's, and "Banked points can never be lost".
  - Dan has 20 from an earlier game. Don is dealt in as Dan by mistake, and corrects it before he
    plays. Don now has the 20 and Dan has no line, with no warning. If Don already had a line, the
    two are joined for good, and the warning doesn't say that Dan's earlier points are going too.
  - Ann has 10, and she and Bo are dealt into each other's seats. They swap names by way of a third
    one. Bo now has Ann's 10, with no warning.
  - Kaet, with 10, takes the name of an absent friend who has 20, is warned, and changes back. Kaet
    now has 30, and the friend has no line. README.md already asks about this one.
- **Should a name that can't be seen count as blank?** A zero-width space (U+200B) or a Hangul
  filler (U+3164) is accepted as a name. So is "Bo" and a zero-width space, with Bo at the table.
- **Should a dropped give-up say so?** If another tab renames a player while "Give up a pot of 10?"
  is open, "Yes, give up" closes it, does nothing and says nothing.
- **The accepted limits under "Not kept" do lose points.** A reload while storage was full lost a
  bank of 10, after the notice. So did a move in a second tab in the same millisecond, in 1 of 15
  tries. A save that was cut off inside the only account opened with an empty vault and no notice.

## 2027-01-08, a second look at the same code (28d1c58)

I played the released page in Chromium, and kept to what the review above doesn't list.

- Moving tiles: their handles, by mouse, touch and keyboard, and 200 random drags, some broken off
  or typed over. After every drag, the row on show was the saved one, and its count of requirements
  met agreed with a separate model.
- The screen: a form of ten requirements, banking and tries in seven windows from 320 to 1366 wide,
  dark mode and forced colors.
- The browser: odd dare links, Back, a frozen tab, forms left open in a second tab, blocked storage,
  closing the tab just after banking, and saves with a repeated name or tile.
- The dealer: one turn of each of the million deals. None crashed, had a face twice in a hand, or
  ran short of requirements or jokes.

I found three more bugs. The first can cost a friend their prize, and the others only hide the pot.

### Bugs, worst first

1. **While a tile is lifted by its handle, the row that's judged isn't the row on show.**
   - Input: Ann and Bo play deal 3. Ann lays green cat, green goat, yellow bee, and takes one more.
     She lays green cat, green goat, red E, takes one more, and gives up. Bo lays green cat and
     yellow bee. He clicks the dots under green 2 and presses the Up arrow, so that the password box
     shows green cat, yellow bee, green 2. He clicks Hack it.
   - Right: Bo wins 20, since that row works and "every active requirement is checked against the
     exact row of tiles". At the least, his one try isn't spent on a different row.
   - Seen: "Hack failed", "Bo wins nothing" and "Yours has 2 tiles". He does win if he first presses
     Space to put the tile down. But nothing on the screen says so, and the tile looks laid, but for
     a ring around its dots.
   - It goes the other way too. In Ann's place, with a pot of 20 and green cat, green goat, red E,
     click the goat's dots and press the Left arrow. The box shows goat, cat, E, yet "Any goat must
     be beside a red tile" stays ticked, and Bank it pays 20.
2. **In a small laptop's window, the pot is out of sight while tiles are being arranged.**
   - Input: open the page at 1366 by 625 or 1280 by 600, and lay three tiles.
   - Right: "The pot, or a try's prize, stays in sight while tiles are being arranged", as README.md
     says. It does in a taller window, and in a shorter one, such as 1280 by 543.
   - Seen: the amount is below the window's edge until you scroll, and Bank it and One more are
     mostly or wholly cut off. At 1366 by 625, so is the prize when a try starts.
3. **On a phone, the message after an exchange covers the pot.**
   - Input: at 390 by 760, play Ann's form above to the pot of 40. Throw away the green cat, and
     draw a letter.
   - Right: the pot stays in sight, by the same rule.
   - Seen: "You traded the green cat for the green H." hides the pot and both of its buttons for
     about five seconds.

### For the owner to decide

- **Should a dare carry the number of players?** Its message says "Whoever opens it gets the same
  tiles", but that holds for a whole game only if as many play. After Ann and Bo play deal 3, a lone
  friend gets Ann's first hand, Bo's first and Ann's second, so the totals can't be compared.
  README.md's "turn by turn" allows this, but the page doesn't say it.
- **Should the notice about saving come back when points are banked?** With site data blocked,
  "Your changes couldn't be saved on this device" shows before anything is banked. On a phone it
  lies over Bank it, so it gets dismissed. A later bank then says "10 points banked" with no
  warning, and a reload loses them. README.md's "Not kept" has full storage, but not blocked.
- **Should an open New game form follow a rename in another tab?** Kaet has 10, and is renamed Kate
  in a second tab. The form still offers Kaet, and Deal seats her so. Her next bank starts a second
  line in the vault.
