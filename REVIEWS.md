# Reviews

## 8 January 2027, at 039cafc

One small bug was found. No score, ranking or tipping point was wrong, and no saved work was lost.

### What was tried

All of it was on the built page, in Chromium.

- 200 generated projects, with schemes, extreme entries and odd names, were opened as files. The
  report's figures, points, ranking, tipping points, dark lengths and costs all matched a model that
  was written apart from the page. So did the worst failed lamp, for a scheme in 12 of them.
- 240 random steps were made with the controls. Each run was then undone, redone, saved to a file,
  replaced by the samples, opened again and reloaded.
- Files that were cut short, doubled or broke a rule; numbers in other spellings, and a German
  browser; full storage; a click elsewhere in the middle of typing; Ctrl+Z in an open form; and a
  scheme's form in a hidden tab while another tab moved, added and removed columns.
- A street of 400 m and 30 columns, on screen and printed to A4. With 61 options, a slider step took
  0.3 s and the report 3 s.
- The light between the points that are read, on Foundry Terrace with one column at 21 places. By
  the separate model, it was never 0.001 lux below the darkest reading.

### Bugs

1. **The list of lanterns cuts off a name, so two lanterns look like the same one.**
   - *Input:* In a window 1,280 pixels wide, add "Northlight Urbis 24LED 3000K" and "Northlight
     Urbis 24LED 4000K" on Lanterns. Describe both as "Side-entry, asymmetric optic with rear shield
     and a 7-pin NEMA socket".
   - *Right answer:* Both names can be read. They're within the limit of 30 letters, and this is
     where she picks which lantern to tick, edit or delete. The last ticket called the same thing a
     fault in the list of schemes.
   - *What it did:* Both rows read "Northlight Urbis 24LE", with no ellipsis, and pointing at them
     shows no more. At 1,024 pixels both read "Northlight", even with no descriptions.

### For the owner to decide

Each of these was seen, and may be deliberate.

1. **"85,50" adds two columns, with no warning.** README.md says so, but it can change the
   recommendation. On Alder Road, adding "85.5" on the left makes Avocet the leader. "85,50" adds
   columns at 85 m and 50 m, and Curlew leads. Should it be refused, as "85,5" is?
2. **A lantern can lose to one that differs only in costing more.** Add a copy of Curlew at £400 in
   place of £410. Scores are whole percentages, so both have 58.80, and Curlew is "preferred only
   because it is listed first". The same report gives their costs as £7,290 and £7,230. Should the
   figures settle such a tie?
3. **Arrowing through "Main lantern" wipes out her choices.** In the form for Dunlin with Bittern on
   columns 3 and 6, press Up three times to reach Avocet. It passes through Bittern, and ends as
   "Avocet on every column". That follows README.md's rule at each step, but she meant one change.
4. **Choosing a street in a second tab ends Undo in the first.** Delete Alder Road, and then choose
   Limes Avenue in another tab. Alder Road can no longer be brought back. Should a look at another
   street count as a change?
5. **Separate changes to one weight are undone together.** Type 50 for evenness and press Enter, look
   at the report, and then do the same with 60. Undo goes to 35, and not to 50.
6. **Escape discards a filled-in form without asking,** though a reload asks first.
