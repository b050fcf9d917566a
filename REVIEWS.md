# Reviews

The bugs below have been fixed. The owner has answered the questions, and README.md gives the rules
and limits that came of them.

## 2027-01-08, of commit 7c08c32

Two bugs, both seen in the built page, in Chromium, with one tab.

### 1. Ctrl+Z puts one line's words into another line, and saves them

**Input.** On a first visit, paste and add this:

```
PAGE TWO
JONAS (OFF): Mara?
MARA (whisper): In here.
```

Click in The line, select all and press Backspace. Click Mara's line in the notebook. Press Ctrl+Z.

**Right answer.** Mara's line is still "In here.", whether or not Jonas gets his words back. SPEC.md
says "Her wording is never altered", and she never typed "Mara?" on that line.

**What it did.** Mara's line became "In here.Mara?", and Jonas's stayed empty. The balloons letter
that, and it outlasts a reload. There's no warning, and the cursor needn't be in a field.

The same happened in these ways. Deleting only the end of the line didn't bring it on.

- Cut Jonas's words, remove his line with its ×, and press Ctrl+Z to get it back.
- Empty his line, paste new words, press The rest is ordinary and Next unfinished, and press Ctrl+Z
  twice.
- Empty Speaker or Where in place of The line. Mara's speaker became "MARAJONAS", and with a heading
  of PAGE 12 her Where became "Page 12Page 12".

### 2. After Clear notebook, its notice hides Add to notebook

**Input.** In a window of 1366 by 768, add the script above, and press Clear notebook. Press Paste a
script, and paste it again, as she would to start the next issue.

**Right answer.** Add to notebook can be seen and clicked. README.md has a clear undone after a
script has been added, so adding one shouldn't cost her the Undo.

**What it did.** "The notebook was cleared" lies over the button, hides its label and takes the
click, and never goes by itself. She has to dismiss it, which gives up her only way back to the
cleared lines, or reach the hidden button with Tab. It's the same at 1280 by 720, 1440 by 790 and
1536 by 730. At 1024 by 768, a click on the button's middle presses Undo, and the old notebook comes
back. The button works at 1440 by 900, 1920 by 1080 and 390 by 844.

### For the owner to decide

Each of these was seen, and is allowed by README.md or a ticket, but could hurt a letterer.

1. **A direction that's nearly in the expected form leads to the wrong balloon.** In
   `JONAS (OFF) (CONT'D): Mara?` the speaker is taken to be "JONAS (OFF)", so The rest is ordinary
   offers Speech balloon. It does for `JONAS (O.P.):` too. `JONAS OFF:` and `JONAS [OFF]:` come in
   already named Speech balloon, so Next unfinished never visits them. Should these be read?
2. **A caption with anything added is taken for speech.** `CAPTION 2:`, `1) CAPTION:` and `2) SFX:`
   come in named Speech balloon. For `CAPTION (CONT'D):` and `CAPTION (MARA):`, The rest is ordinary
   offers Speech balloon. Should a caption stay a caption?
3. **A cue that isn't recognized joins the balloon before it.** `McCOY: Hi.` or
   `MARA (off) (faint): Hello.`, straight after `MARA: Eight.`, is lettered as more of Mara's words,
   and her line counts as named. The preview shows this, but doesn't flag it. Should it?
4. **A heading that isn't recognized sends the writer to the wrong page.** After `PAGE FIVE`, a line
   under `PAGES 6 AND 7` and `Panel 1` gets a note headed "Page 5, panel 1". `PAGE 8, PANEL 2` gives
   just "Page 8". Should these be read?
5. **A click outside Paste a script throws away its text,** with any mending that she has done there.
   Should the text be kept until it's added?
6. **Identical lines can be mixed up by a tab that missed a removal.** With two of `MARA (off): No.`
   and the second open, an earlier line was removed from storage without the tab hearing. The rest is
   ordinary then finished the first. Is that rare enough to leave?
7. **Damage that leaves valid JSON isn't always reported.** With one stored `"wording"` changed to
   `"wordinh"`, that line opened with no words and no notice. Is that worth a notice?

### Tried, with nothing found

- 3,920 random moves on the page, against a separate model of the key: directions, unknowns, changed
  answers, Back and The rest is ordinary. The answers, marks, specimens, what the button showed and
  the number of questions in each note all agreed. Each of the 31 different notes was read.
- 47 awkward lines in all fourteen treatments, comparing the ink with the outline pixel by pixel. They
  had tall and flat shapes, a dozen writing systems, emoji and piles of accents.
- The ticket's script at four window sizes, and double clicks at six.
- Two tabs, two clears and a removal undone newest first, full storage, a notebook cut short, a killed
  browser, and a saved file with control characters in its words.
- A script of 3,000 balloons and a line of 5,000 words. No step took much over a second.

Not tried: any other browser, a touch screen, or two tabs saving in the same few milliseconds.

## 2027-01-08, a second look, of commit 4a6a3f1

The code is the same as for the review above, so this one looked elsewhere. It found one small bug, in
the built page, in Chromium.

### 1. Undo can put a removed line into the middle of another script

**Input.** On a first visit, paste and add this, and press Clear notebook:

```
PAGE TWO
JONAS: Mara?
MARA: In here.
```

Paste and add this, and remove "Two." with its ×:

```
PAGE NINE
GUARD: One.
GUARD: Two.
GUARD: Three.
```

Within ten seconds, press Undo on "The notebook was cleared", and then on "The line was removed".

**Right answer.** "Mara?", "In here.", "One.", "Two.", "Three.", which is what the two Undos give in
the other order. README.md says that a line that's put back returns to its old place, and that the
cleared lines come before any written since.

**What it did.** "Mara?", "Two.", "In here.", "One.", "Three.". The guard's line splits page 2, and
the headings run Page 2, Page 9, Page 2, Page 9. No words are lost, but there's no warning, it
outlasts a reload, and she has no way to move a line.

A line came back in the wrong place in these ways too:

- On a first visit, press Next line, type "Mine" and remove that line. Add a script, which replaces
  the sample, and press Undo. "Mine" lands between the script's first two balloons.
- With lines 1, 2, 3 and 4, remove 3. Remove 1 in another tab, and press Undo in the first. That
  gives 2, 4, 3.

### For the owner to decide

Each of these was seen, and is allowed by README.md or a ticket, but could hurt a letterer.

1. **A direction after the colon is lettered, and not read.** `MARA: (whisper) In here.` comes in
   named Speech balloon, with "(whisper)" among its words, so Next unfinished never visits it. Should
   such a line be flagged, or left unfinished?
2. **Wrapped dialogue can be taken for a heading or a cue.** After `MARA: Turn to`, a text line
   `page 12, quick!` is a heading. Her balloon is just "Turn to", and the next one is at Page 12. In a
   script that's all in capitals, `AND IT IS THIS: NEVER` starts a balloon for a speaker called "AND
   IT IS THIS". The preview shows both, but doesn't flag them. Should it?
3. **A character that she can't see hides a heading or a cue.** With a form feed or a no-break space
   before it, as text from a PDF or an email may have, `PAGE TWO` isn't a heading, and the balloons
   under it stay at Page 1. Two cues with only a vertical tab or U+2028 between them make one
   balloon. Should these count as spaces and line breaks?
4. **"From the direction" outlasts the direction.** Finish `JONAS (OFF): Mara?` with The rest is
   ordinary, and correct its Direction to "whisper". It's still an Off-panel balloon, and Out of the
   panel is still marked "from the direction". Should the mark go?
5. **Two tabs that save at the same instant lose one change,** as README.md warns. In ten tries, 10 of
   the 20 keystrokes were lost, with no notice. It took a program to type in both at once. Is that
   rare enough to leave?
6. **A whole book pasted into The line stalls the page.** With 20,000 words the paste took 30 seconds,
   a keystroke 5 and a reload 8. With 5,000 the paste took 4. Should so long a text be sent to Paste
   a script?

### Tried, with nothing found

- An emulated touch screen: pasting and answering at five sizes from 320 by 568 to 1024 by 768, and
  double taps at 390 by 844, some just where an Undo notice's × appears.
- 750 random removals, Undos in any order, dismissals, added scripts, new lines and edits, against a
  separate model of the notebook's order. These had one tab, and no clear.
- The browser's Back button after another line was opened, with and without its page cache. A tab that
  was frozen while another changed the notebook. A browser that blocks storage, which is reported.
- Leaving a line in the middle of an input method's composition, typing at the start of a line, and
  half of a surrogate pair.
- Answer letters typed in both dialogs and with Caps Lock, Enter held down on a ×, and a selection
  dragged out of Paste a script. A clear's Undo outlasted Escape and eight later notices.
- 28 saved files, opened as pictures and read by eye: all fourteen treatments, and lines of symbols,
  emoji, Cyrillic, Polish and Hebrew. The page in forced dark colors.
- Copying 600 queries as one note, which took about half a second.

Not tried: any other browser, a real phone and its keyboard, or a screen reader.
