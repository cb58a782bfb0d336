# Reviews

## 8 January 2027, at 039cafc

One small bug was found. No score, ranking or tipping point was wrong, and no saved work was lost.

### What was tried

All of it was on the built page, in Chromium.

- 200 generated projects, with schemes, extreme entries and odd names, were opened as files. The
  report's figures, points, ranking, tipping points, dark lengths and costs all matched a model that
  was written apart from the page. So did the worst failed lamp, for a scheme in 12 of them.
- 240 random steps were made with the controls. Each run was then undone, redone, saved to a file,
  replaced by the samples, opened again and reloaded.
- Files that were cut short, doubled or broke a rule; numbers in other spellings, and a German
  browser; full storage; a click elsewhere in the middle of typing; Ctrl+Z in an open form; and a
  scheme's form in a hidden tab while another tab moved, added and removed columns.
- A street of 400 m and 30 columns, on screen and printed to A4. With 61 options, a slider step took
  0.3 s and the report 3 s.
- The light between the points that are read, on Foundry Terrace with one column at 21 places. By
  the separate model, it was never 0.001 lux below the darkest reading.

### Bugs

1. **The list of lanterns cuts off a name, so two lanterns look like the same one.**
   - *Input:* In a window 1,280 pixels wide, add "Northlight Urbis 24LED 3000K" and "Northlight
     Urbis 24LED 4000K" on Lanterns. Describe both as "Side-entry, asymmetric optic with rear shield
     and a 7-pin NEMA socket".
   - *Right answer:* Both names can be read. They're within the limit of 30 letters, and this is
     where she picks which lantern to tick, edit or delete. The last ticket called the same thing a
     fault in the list of schemes.
   - *What it did:* Both rows read "Northlight Urbis 24LE", with no ellipsis, and pointing at them
     shows no more. At 1,024 pixels both read "Northlight", even with no descriptions.

### For the owner to decide

Each of these was seen, and may be deliberate.

1. **"85,50" adds two columns, with no warning.** README.md says so, but it can change the
   recommendation. On Alder Road, adding "85.5" on the left makes Avocet the leader. "85,50" adds
   columns at 85 m and 50 m, and Curlew leads. Should it be refused, as "85,5" is?
2. **A lantern can lose to one that differs only in costing more.** Add a copy of Curlew at £400 in
   place of £410. Scores are whole percentages, so both have 58.80, and Curlew is "preferred only
   because it is listed first". The same report gives their costs as £7,290 and £7,230. Should the
   figures settle such a tie?
3. **Arrowing through "Main lantern" wipes out her choices.** In the form for Dunlin with Bittern on
   columns 3 and 6, press Up three times to reach Avocet. It passes through Bittern, and ends as
   "Avocet on every column". That follows README.md's rule at each step, but she meant one change.
4. **Choosing a street in a second tab ends Undo in the first.** Delete Alder Road, and then choose
   Limes Avenue in another tab. Alder Road can no longer be brought back. Should a look at another
   street count as a change?
5. **Separate changes to one weight are undone together.** Type 50 for evenness and press Enter, look
   at the report, and then do the same with 60. Undo goes to 35, and not to 50.
6. **Escape discards a filled-in form without asking,** though a reload asks first.

## 8 January 2027, a second review, at 2d4bec9

One small bug was found, which shows only in a high-contrast theme. No saved work was lost. The code
hasn't changed since the first review, so its bug and its questions still stand.

### What was tried

All of it was on the built page, in Chromium, in places that the first review doesn't list.

- The pools of light, as drawn. At 24,000 points on 60 generated streets, the colour's band was
  within 10% of the light that a separate model gives.
- 100 generated projects were opened one over another, 25 on each screen. Each time, the text, fields
  and plans were the same as on a freshly loaded page.
- Dragging a column past and onto another, off the plan, in the middle of typing, with Escape and by
  touch. Holding Enter on Remove, double-clicking Add and Delete, and Ctrl+Z after a deletion.
- Killing the browser half a second after a change, with two tabs open. Coming back by Back, or
  waking a frozen tab, after another tab's change. Saved work that's unreadable, or stored as an
  earlier version did, and a file with a byte order mark.
- Refused numbers, invisible names, names such as `__proto__`, and editing in a sorted list.
- Printing in dark mode, with a message on the screen, and with tables that run over a page. Light
  and dark high-contrast themes.
- By the separate model, every mixture of two sample lanterns on the sample streets, against the
  steps of **Fill the gaps**.

### Bugs

1. **In a light high-contrast theme, the darkest ground is drawn white, and dark patches all but
   vanish.**
   - *Input:* Turn on forced colours with a light scheme, as a Windows contrast theme does. This was
     seen with Chromium's emulation of `forced-colors: active`. On a fresh page, knock out lamp 3.
   - *Right answer:* The unlit stretch is the darkest part of each strip, and its patches stand out.
     SPEC.md has her knock out a lamp "to see where the pavement goes dark", and README.md says that
     every patch that a caption counts can be seen.
   - *What it did:* Ground below 0.25 lux is pure white, while the pools keep their colours. So
     Dunlin, which is darkest at 0.17 lux, has a white band right across the road that looks brighter
     than any pool. The patches lose their pink hatching, and are thin black outlines on navy. The
     key's ten colours are one black bar. The captions and scores are right.

### For the owner to decide

Each of these was seen, and may be deliberate.

1. **"Curlew can't fill the gaps" can be untrue, and hide the winner.** On Foundry Terrace, set the
   minimum to 2.3, add a scheme of Avocet, and fill it with Curlew. It says that, and changes nothing.
   Yet Curlew on columns 2, 3 and 4, chosen by hand, leaves no dark patch, and is recommended by 7.90
   over Bittern. The steps and the sentence are the ones that the ticket asked for, and on the samples
   they miss only when the minimum is within 0.06 lux of the best mixture. Should it say only that it
   found no way?
2. **"Side of the road" goes back to Left after each Add.** On Alder Road, choose Right, type 85 and
   press Enter, then type 150 and press Enter. The second column is on the left. Should the side stay?
3. **Looking at another street ends Redo.** Add a street, press Undo, and choose Limes Avenue. The
   new street can't be brought back. This is the first review's fourth question, within one tab.
4. **A price of 24.86p a kWh is refused without a reason.** Tariffs are often quoted so. The hint says
   only "Up to 200", the message is "This isn't valid.", and the field goes back to 26.0. Should it
   take two places, or say that it takes one?
5. **The report can name a weight that she can't set.** Tick only Curlew, Dunlin, Fulmar and Godwit.
   It says that Godwit would win if evenness "rose from 35 to 316", and never that weights stop at
   100. README.md says so, but a committee might ask her to try it.
6. **Two colours can mislead.** With only Dunlin and Egret ticked, Egret is recommended in the rose
   that schemes avoid because it looks ruled out. And with the sample lanterns, a street's fourth
   scheme has exactly Avocet's blue, even when only five options are ticked.
