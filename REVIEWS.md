# Reviews

## 2027-01-08, after "Let a player change their name" (aa42d45)

I read the rules and the views, and played the built page in Chromium by mouse, touch and keyboard.

- A separate model, which read only the page's words, played 59 games of one to six players, with
  770 renames at every stage. It agreed with every mark, verdict, pot, score, winner and vault line.
- By script, I also tried odd names (markup, `__proto__`, digits, emoji, Hebrew), tile keys while a
  dialog is open, double clicks and taps, a held Enter, two tabs, full storage, a killed browser,
  damaged saves, six long names on a phone, and a vault of 300.

I found three small bugs. None loses points or gives a wrong verdict.

### Bugs, worst first

1. **New game cuts an allowed name short, and gives a known player a second line in the vault.**
   - Input: bank 10 as Guest, and rename to `Jess 🎉🎉🎉🎉🎉`, which is 10 characters. Start a game
     as Bo. Then start another, type Jess's name just as before, and bank 10.
   - Right: one line, with 20 ever banked. A name may have 14 characters, and README.md said that
     New game never gives a known player a second account.
   - Seen: the field drops the last emoji with no message. The vault has `Jess 🎉🎉🎉🎉🎉` with 10
     and `Jess 🎉🎉🎉🎉` with 10. A space typed before `Anna Magdalena` does the same, and she's
     seated as `Anna Magdalen`. Rename accepts both names whole.
2. **A long vault opens scrolled to its end, with the leaders out of sight.**
   - Input: press Vault with 15 names in it at 390 by 760 or 1280 by 720, or with 6 at 760 by 390.
   - Right: it opens at its top, as How to play does, since it lists the highest total first.
   - Seen: it opens at Close. The title, the columns' headings and the top three, four and one
     players, in those three windows, are hidden until you scroll up.
3. **After a damaged game, one name can have two lines that differ only in capitals.**
   - Input: bank 10 as Guest, and rename to `guest`. In the save, change `"exchanges_left":2` to 3.
     Reload, and bank 10 in the fresh game.
   - Right: one line with 20, since the vault keeps points "by name, whatever its capitals".
   - Seen: `guest` has 10 and `Guest` has 10.

### For the owner to decide

- **Should a rename take points from earlier games with it?** It does, as the ticket says, but the
  points may be someone else's, and "Banked points can never be lost".
  - Dan has 20 from an earlier game. Don is dealt in as Dan by mistake, and corrects it before he
    plays. Don now has the 20 and Dan has no line, with no warning. If Don already had a line, the
    two are joined for good, and the warning doesn't say that Dan's earlier points are going too.
  - Ann has 10, and she and Bo are dealt into each other's seats. They swap names by way of a third
    one. Bo now has Ann's 10, with no warning.
  - Kaet, with 10, takes the name of an absent friend who has 20, is warned, and changes back. Kaet
    now has 30, and the friend has no line. README.md already asks about this one.
- **Should a name that can't be seen count as blank?** A zero-width space (U+200B) or a Hangul
  filler (U+3164) is accepted as a name. So is "Bo" and a zero-width space, with Bo at the table.
- **Should a dropped give-up say so?** If another tab renames a player while "Give up a pot of 10?"
  is open, "Yes, give up" closes it, does nothing and says nothing.
- **The accepted limits under "Not kept" do lose points.** A reload while storage was full lost a
  bank of 10, after the notice. So did a move in a second tab in the same millisecond, in 1 of 15
  tries. A save that was cut off inside the only account opened with an empty vault and no notice.
